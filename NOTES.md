# Notes

## Open questions
- May a deleted entry's identifier be given to a new entry? The spec only says that an identifier
  never changes. An old envelope would then name another coin, so it's never given out again.
- Which page is "its page" for a record that has already moved? We take it to be the page that the
  record is in now. So a record that shrinks stays where it is, even if it would fit at home again.
- What should happen to identifiers given out since a backup, once it's restored? Today they're
  given out again, so those envelopes can name other coins, and have to be relabeled. Avoiding that
  would take a record of identifiers that's kept outside the catalog.
- Should there be a command that repairs damage? Today one bad byte in the header hides every entry,
  one in the map stops every change while `list` exits with 0, and one in a page stops every `add`
  that would fit there. The header and the map could be rebuilt from the other pages.
- Must what `read` or `list` has shown survive a power cut? The spec only speaks of kills. If a
  change is killed or fails in its very last step, it shows at once, but a power cut just after can
  undo it, and an undone `add`'s identifier is given out again. Readers could sync the folder first,
  but then they could fail on a disk that can still be read.
- Should a page that's sound but out of date be detected, as when a disk drops a write or someone
  deletes a journal that's needed? Today its old descriptions are shown. It would take a record of
  each page's latest checksum.

## Rules that must always hold
1. The identifier on an envelope finds that coin's latest description until the entry is deleted,
   and never finds another coin's.
2. Changing one entry never changes or loses another.
3. However often an entry has moved, reading it follows at most one forwarding pointer.
4. A listing shows each entry once, under its original identifier.
5. A record moves only when compacting its page wouldn't make room.
6. If a command is killed at any moment, even halfway through writing a page, the catalog has the
   complete old description or the complete new one. Once it reports success, it has the new one.
7. A damaged page is reported, and is never shown as if it were a description.
8. A journal is used only with the copy of the catalog that left it, but for the cases below.
9. A damaged page of entries is never written over, and no identifier on it is ever given to another
   coin.
10. A command that's killed at any moment while it works around damage leaves every readable entry
    with its complete old description or its complete new one, and the next command can go on.
11. Damage to one page never hides from `list` an entry whose slot and record are both on other
    pages.

## Other rules that a user would notice
- A new or moving record goes to the first sound page with room, so identifiers aren't in order of
  age. A record that has to move again goes back to its original slot if it fits there.
- One final newline is dropped from standard input, and `read` adds one. Empty standard input is
  refused, so a pipeline that fails before it prints can't erase a description. An empty argument is
  allowed.
- `list` escapes backslashes, newlines, tabs and other control characters. `read` escapes nothing.
- `list` goes on past a damaged page of entries, says what it left out, and exits with 3. A new or
  moving record passes over one, and names it on standard error each time. `layout` stops at one
  with 3, and so do `read`, `update` and `delete` if their entry's slot or record is on it.
- A damaged or stray journal stops every command, `list` included. A damaged header stops all but
  `list`, which goes by the file's whole pages, so it can't report any that are missing from the end.
- A change that needs a damaged map of free space names it on standard error, rebuilds it from its
  pages, and saves it with the change. That includes a map that promises room that isn't there. A
  rebuilt map gives a damaged page of entries no room, so later changes don't meet or name that page.
  `read`, `list` and `layout` don't look at the maps, so they don't report them.
- A stray journal isn't noticed if the header is damaged too, if it's from before there were stamps,
  or if neither copy has a stamp yet and both have the same number of pages.
- A failed read of the disk isn't damage. It stops any command with 4, and `list` then prints
  nothing.
- An `add` that's killed before it prints may still have added its entry. `list` shows whether it
  did, unless the power fails just then.
- A command that has waited for another uses the catalog that's in the folder when its turn comes.
  Replacing it under a command that's already at work, or sharing `pages` between folders by a hard
  link, can lose changes.
- A journal has the permissions of `pages`. If the disk or the user's groups don't allow that, it
  gets fewer, with a warning, and the change goes ahead.
- A deleted entry keeps 5 bytes of its page forever, and deleting never shrinks the file.
