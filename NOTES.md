# Notes

## Rules that must always hold
1. The identifier on an envelope finds that coin's latest description until the entry is deleted.
   Even then it never finds another coin's, unless a backup from before it was added is restored.
2. Changing one entry never changes or loses another, however long or damaged either is, and a
   `shrink` changes none.
3. However often an entry has moved, reading it follows at most one forwarding pointer. Besides the
   header and the entry's own page, it looks only at pages that hold its text or say where that is.
4. A listing shows each entry once, under its original identifier. No damaged or unreadable page,
   and no damaged journal, hides from it an entry that can be read whole.
5. A record moves only when compacting its page wouldn't make room. One that replaces a lost
   record is placed as if it had to move.
6. A command may be killed at any moment, even halfway through writing a page or while it works
   around damage. Every readable entry then has its complete old description or its complete new
   one, the kill leaves no damage and loses no room for good, and the next command can go on. Running
   a killed `shrink` again finishes the job. A change that has reported success is kept.
7. A damaged page is reported, and is never shown as if it were a description. Part of a history is
   never shown as if it were all of it.
8. A journal is used only with the copy of the catalog that left it, but for the stray journals that
   go unnoticed (see below, and README.md's limits).
9. A page of entries that's damaged is never written over or cut off, and no identifier on it is
   given to another coin. One that's sound and holds an entry is never cut off or taken for a new
   page, except to undo an interrupted command.
10. An `append` that reports success adds its note exactly once, whole, after all the text that was
    there, however many commands run at once.

## Other rules that a user would notice

### Text
- Standard input with no bytes is always refused. An empty argument, or standard input that's just a
  newline, is an empty text, which `update` and `append` refuse before they look at the catalog.
- `list` escapes backslashes, newlines, tabs and other control characters. `read` escapes nothing.

### Where records go
- A new or moving record goes to the first sound page with room, so identifiers aren't in order of
  age. A record that has to move again goes back to its original slot if it fits there.
- A long description gets the identifier that an empty one would. Its parts go to the first sound
  pages with room, other than its index's page. A gap of under half a page only takes a last part.
- An earlier version of the program calls a page damaged if it holds a part or an index.

### The size of the file
- Room that a long description gives up is used again, by long and short entries alike. Replacing a
  lone entry's 1,000,000 bytes a hundred times leaves the file under 2.2 MB, and a lone history of
  9,000 notes of 100 bytes leaves it under 1.1 MB.
- Appending 100 bytes writes under 150 KB, besides what it takes to undo an interrupted command or
  to save a rebuilt map.
- A deleted entry keeps 5 bytes of its page forever, and only `shrink` makes the file smaller.
- `shrink` works back from the end, and stops at the first page of entries that's damaged or has
  anything in a slot, even a part whose own entry can't be read. It names no damage before that
  page, and neither reports nor rebuilds a map.
- `shrink` counts the bytes that it cuts after undoing an interrupted command. They include any that
  a killed `shrink` left at the end of the file, which `layout` already doesn't show. Undoing a later
  interrupted command drops those too.

### Damage
- The header is damaged if there's no journal, and a sound page past those that it counts has
  anything in a slot, even a deleted identifier. A damaged page past the count isn't part of the
  catalog, so it's no sign of an old header, and may be cut off or written over.
- With a damaged header, `list` can't report pages that are missing from the end of the file.
- `update` and `delete` name each damaged page of the entry, and say that its old description was
  damaged. Parts that they can't free are still shown by `layout`.
- A rebuilt map gives a damaged page of entries no room, so later changes don't meet it or name it.
- A rebuilt map is saved with the change that needed it, so a refused change leaves it damaged. A
  map that promises room that isn't there is rebuilt too. `read`, `list` and `layout` don't look at
  the maps, so they don't report them.
- With a damaged journal, `list` takes every whole page as it stands, even past the header's count.
  So the interrupted command's entry may be shown as it was, or as it was to be, or be left out.
- `list` names a page that it can't read even if it's past the header's count, and then exits with 4
  whatever damage it also finds.

### Journals, kills and waits
- A stray journal isn't noticed if it's from before there were stamps, or if neither copy has a
  stamp yet and both have the same number of pages.
- A journal has the permissions of `pages`. If the disk or the user's groups don't allow that, it
  gets fewer, with a warning, and the change goes ahead.
- Only a change that reported success has to survive a power cut. One that was killed or failed in
  its last step may show at once, and yet be undone by a power cut just after.
- An `add` that's killed before it prints may still have added its entry. `list` shows whether it
  did, unless the power fails just then.
- A command that has waited for another uses the catalog that's in the folder when its turn comes.
