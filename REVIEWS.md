# Reviews

## 2027-01-06, of 54a7e26

**No bug found.** Some gaps that README.md or NOTES.md names can hurt a user, and are listed below.

### What was tried, on the built program
- About 60,000 random changes and shrinks, checked against a plain map and a separate reader of the
  file, with sizes around each limit, damaged maps, and some across the second map. About 10,000 were
  killed or given a disk error at a system call. Each left the old catalog or the new. No identifier
  came twice, no part was left stray, and none of 3,000 moves was needless.
- Every Unicode character, as an argument and on standard input. Also invalid UTF-8, NULs, a
  byte-order mark, 1,000,000 bytes and one more, text that looks like options, and odd identifiers.
- A history in 485 parts, killed while it was replaced. 3,500 identifiers added and deleted.
- Files cut short, symbolic links, one catalog inside another, and a catalog replaced during a wait.
- Closed, full and non-blocking streams. 1,000 appends, 200 at a time. Waits of over a minute for the
  lock, for input and for a sync.

Power cuts and other users' permissions weren't tried.

### For the owner to decide, worst first
1. **`shrink` may give back little in the ticket's own case** (the open question in NOTES.md). Twenty
   times, add twelve entries of about 100 bytes and then a history of 0.8 to 1 MB. Delete the twenty
   histories, and shrink. In six such runs, **15.4 to 17.2 MB of 18 MB stayed, for 24 KB of text.**
   With all the short entries added first, 41 KB to 1.9 MB stayed. The smallest case tried: add
   1,000,000 bytes (`2:0`), add 8,000 (`126:0`) and delete both. `shrink` prints `0`, and the empty
   catalog keeps 1,040,384 bytes. The ticket calls all those pages unused. Is a change of format
   worth it, to keep deleted identifiers elsewhere?
2. **A page that's out of date loses entries without warning.** Add 8,175 bytes, then `dime` (`3:0`),
   and put back the header from before `dime`, as if the disk had dropped that write. `list` leaves
   `dime` out and exits with 0. `shrink` then prints `8192` and cuts off its page, and the next `add`
   gives `3:0` to another coin. An old page of entries also loses an entry and reuses its identifier.
   Should `shrink` refuse to cut an uncounted page that holds entries?
3. **A restore gives identifiers out again.** Back up, add `dime` (`2:1`), restore, and add `nickel`.
   It gets `2:1`, so the dime's envelope finds the nickel. Only README.md warns of it.
4. **One damaged part blocks its entry for good.** Damage a page in the middle of a 30,000-byte
   history. `update` and `delete` of it exit with 3, so even a dealer who has the text can't put it
   back under the envelope's identifier. The only cure is a restore, which leads to 3.
5. **A pipeline that fails partway replaces a description.** `{ printf 'long hi'; exit 1; } | coins
   shop update 2:0` succeeds, and the old text is gone. Only empty input is refused.
6. **Replacing the catalog under a running command loses its change.** An `add` that had the lock
   printed `2:2` and exited with 0, and the catalog that was now in the folder didn't have it. Also, a
   backup made by hard links (`cp -al`) changes along with the catalog.
7. **A stray journal is trusted if the header is damaged too.** Copy in a backup's `pages` beside a
   killed command's journal, and damage its header. `list` exits with 0, and shows the other copy's
   description.
8. **Readers that keep overlapping keep a writer out.** This one isn't in the notes. With 16 endless
   loops of `layout` on a 33 MB catalog, an `add` was still waiting after 30 s. With four, it took
   up to a second.

## 2027-01-06, a second review, of b8534f1

**No bug found.** The code is the same as in the review above, whose gaps still stand.

### What was tried, on the built program
- **Power cuts.** The system calls of 13,000 random changes and shrinks, 3,100 of them killed, were
  replayed on a model disk that loses or tears whatever isn't synced. Each of 65,000 cuts left an old
  catalog or the new, with no damage and no successful change lost. No real disk lost power.
- **Permissions.** Read-only, private, shared, sticky and unlistable folders or files, some with
  another owner. One user ran them all, without the privilege to ignore file modes.
- **Earlier versions.** 27,000 commands, some killed, shared between this version and four earlier
  ones. None lost an entry or gave an identifier twice.
- 21,000 commands, each set to get a signal or an error at a system call. Every exit code told the
  truth. 52,000 more ran side by side, with shrinks, listings and kills among them.
- Two million entries, 223,000 moved ones, 300 histories of 1 MB, 40,000 pages to cut, and 213 MB cut
  short. No command took over 2 s. Thirty histories growing together took at most twice their text.
- Odd names for the folder, links in place of `pages` and the journal, six `init`s at once, closed
  standard error while damage is named, the given cases, and slow/history.py.

### More for the owner to decide, worst first
1. **One unreadable sector hides the whole catalog from `list`.** Make the read of any one page fail
   with EIO, as a failing disk does. `list` prints nothing, exits with 4, and doesn't say which page
   it was. An `add` that picks that page fails too. NOTES.md says that a failed read isn't damage.
   Should `list` still print the entries that it can read?
2. **A damaged journal shuts off every entry.** Kill an `update` after its first write to `pages`,
   and change one byte of the journal. `list`, and `read` of an entry that wasn't being changed, exit
   with 3 and say only "the journal is damaged". Deleting the journal brought back the other entry,
   but not the one that was moving. Should `list` show what it can?
3. **In a folder that the user may write but not list (mode 300), `shrink` can't cut, and one kill
   stops all changes.** Changes succeed there, but the folder is never synced, and nothing warns that
   a power cut is then unsafe. A `shrink` with something to cut exits with 4 each time, saying "the
   disk or system doesn't support that". After a killed `update`, so does every change, until the
   folder is made readable. In a sticky folder, another user's leftover journal also stops changes.
4. **A shortened history can keep `shrink` from cutting anything.** Add 8,100 bytes, and `dime`
   (`2:1`). Update `2:1` to 1,000,000 bytes, and back to `dime`. `shrink` prints `0`, and 1,032,192
   bytes stay, since those four bytes stay on page 125 though page 2 has room. The ticket and
   NOTES.md allow that, but README.md says that `shrink` helps after a description is shortened.
5. **A full disk stops `delete` and `shrink`,** the commands that would make room. Each needs a
   journal first, and exits with 4. Nothing is lost.
6. **A failed command inside `echo` erases a description.** `echo "$(coins shop read 2:9)" | coins
   shop update 2:0`, with no entry `2:9`, succeeds and leaves `2:0` empty, since the input is one
   newline. An unset variable as the argument does the same.
