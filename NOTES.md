# Notes

## Open questions
- **Should `list` go on past a journal that the disk can't read?** It goes on past a damaged journal
  and an unreadable page, but here it prints nothing and exits with 4. The journal may be sound, and
  without it `list` could show a change that the next command undoes.

## Rules that must always hold
1. The identifier on an envelope finds that coin's latest description until the entry is deleted,
   and never finds another coin's, but for those given out since a backup that's been restored.
2. Changing one entry never changes or loses another, however long or damaged either is.
3. However often an entry has moved, reading it follows at most one forwarding pointer. Besides the
   header and the entry's own page, it looks only at pages that hold its text or say where that is.
4. A listing shows each entry once, under its original identifier.
5. A record moves only when compacting its page wouldn't make room. One that replaces a lost
   record is placed as if it had to move.
6. If a command is killed at any moment, even halfway through writing a page, the catalog has the
   complete old description or the complete new one, however many pages either takes, and loses no
   room for good. Once it reports success, it has the new one.
7. A damaged page is reported, and is never shown as if it were a description. Part of a history is
   never shown as if it were all of it.
8. A journal is used only with the copy of the catalog that left it, but for the cases below.
9. A damaged page of entries is never written over or cut off, and no identifier on it is ever given
   to another coin.
10. A command that's killed at any moment while it works around damage leaves every readable entry
    with its complete old description or its complete new one, and the next command can go on.
11. No page that's damaged or can't be read, and no damaged journal, hides from `list` an entry that
    can be read whole.
12. An `append` that reports success adds its note exactly once, whole, after all the text that was
    there, however many commands run at once.
13. Every entry reads and lists after a `shrink` just as it did before.
14. A `shrink` that's killed at any moment loses no entry, and leaves nothing that's reported as
    damage. Running it again finishes the job.
15. A sound page that holds an entry is never cut off or taken for a new page, except to undo an
    interrupted command.

## Other rules that a user would notice
- A new or moving record goes to the first sound page with room, so identifiers aren't in order of
  age. A record that has to move again goes back to its original slot if it fits there.
- A deleted entry's identifier is never given out again, unless a backup from before it was added is
  restored.
- "Its page" is the page that a record is in now, so a moved record that shrinks stays there.
- One final newline is dropped from standard input, and `read` adds one. Standard input with no
  bytes is always refused. An empty argument, or standard input that's just a newline, is an empty
  text, which `add` allows, and `update` and `append` refuse before they look at the catalog.
- A long description gets the identifier that an empty one would. Its parts go to the first sound
  pages with room, other than its index's page. A gap of under half a page only takes a last part.
- An earlier version of the program calls a page damaged if it holds a part or an index.
- Room that a long description gives up is used again, by long and short entries alike. Replacing a
  lone entry's 1,000,000 bytes a hundred times leaves the file under 2.2 MB, and a lone history of
  9,000 notes of 100 bytes leaves it under 1.1 MB.
- Appending 100 bytes writes under 150 KB, besides what it takes to undo an interrupted command or
  to save a rebuilt map.
- `list` escapes backslashes, newlines, tabs and other control characters. `read` escapes nothing.
- The header is damaged if there's no journal, and a sound page past those that it counts has
  anything in a slot, even a deleted identifier. `read` notices only if one of its entry's own pages
  is such a page. A damaged page past the count isn't part of the catalog, so it's no sign of an old
  header, and may be cut off or written over.
- With a damaged header, `list` can't report pages that are missing from the end of the file.
- `update` and `delete` need only the identifier's own page to be sound. They name each damaged page
  of the entry, say that its old description was damaged, and free each of its own parts that its
  index leads to. If the index is lost, the parts stay for good, and `layout` still shows them.
- A damaged page of entries is named by each change that passes over it. But a rebuilt map gives it
  no room, so changes after that don't meet it or name it.
- A rebuilt map is saved with the change that needed it, so a refused change leaves it damaged. A
  map that promises room that isn't there is rebuilt too. `read`, `list` and `layout` don't look at
  the maps, so they don't report them.
- With a damaged journal, `list` takes every whole page as it stands, even past the header's count.
  So the interrupted command's entry may be shown as it was, or as it was to be, or be left out.
- A stray journal isn't noticed if the header is damaged or can't be read, if it's from before there
  were stamps, or if neither copy has a stamp yet and both have the same number of pages.
- A failed read of the disk isn't damage. `list` names a page that it can't read, even one past the
  header's count, goes on, and exits with 4 whatever else it finds. Any other command stops with 4,
  and so does `list` if it's the journal that can't be read.
- Only a change that reported success has to survive a power cut. One that was killed or failed in
  its last step may show at once, and yet be undone by a power cut just after.
- An `add` that's killed before it prints may still have added its entry. `list` shows whether it
  did, unless the power fails just then.
- A command that has waited for another uses the catalog that's in the folder when its turn comes.
  Replacing it under a command that's already at work, or sharing `pages` between folders by a hard
  link, can lose changes.
- A journal has the permissions of `pages`. If the disk or the user's groups don't allow that, it
  gets fewer, with a warning, and the change goes ahead.
- A deleted entry keeps 5 bytes of its page forever, and only `shrink` makes the file smaller.
- `shrink` works back from the end, and stops at the first page of entries that's damaged or has
  anything in a slot, even a part whose own entry can't be read. It names no damage before that
  page, and neither reports nor rebuilds a map.
- `shrink` counts the bytes that it cuts after undoing an interrupted command. They include any that
  a killed `shrink` left at the end of the file, which `layout` already doesn't show. Undoing a later
  interrupted command drops those too.
