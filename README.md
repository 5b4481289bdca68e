# coins

A storage engine for a coin dealer's catalog. It keeps descriptions in a file of slotted pages, each
under a permanent identifier such as `2:0` (page 2, slot 0). A description that outgrows its page
moves, and leaves a forwarding pointer, and one that's too long for any page is cut into parts. A
command that's killed leaves the old description or the new one.

## Using it

Build it with `stet build -o tmp/coins`, and put that on your PATH.

    $ coins shop init
    $ coins shop add '1909-S VDB cent'
    2:0
    $ coins shop add '1916-D dime'
    2:1
    $ coins shop append 2:0 'VF-30, ex Hale'
    $ coins shop list
    2:0	1909-S VDB cent\nVF-30, ex Hale
    2:1	1916-D dime
    $ printf '%8150s' 'a long history' | coins shop update 2:1
    $ coins shop layout
    page 2: 8,140 bytes free
      2:0 entry, 30 bytes
      2:1 forwards to 3:0
    page 3: 25 bytes free
      3:0 moved from 2:1, 8,150 bytes
    $ printf '%9000s' 'and much more' | coins shop append 2:1
    $ coins shop layout
    page 2: 0 bytes free
      2:0 entry, 30 bytes
      2:1 forwards to 3:0
      2:2 part 1 of 2:1, 8,127 bytes
    page 3: 8,153 bytes free
      3:0 moved from 2:1, in 3 parts
    page 4: 0 bytes free
      4:0 part 2 of 2:1, 8,173 bytes
    page 5: 7,322 bytes free
      5:0 part 3 of 2:1, 851 bytes
    $ coins shop delete 2:1
    $ coins shop shrink
    24576

`shop` is the catalog's folder. `add` and `update` take the description as an argument (after `--`
if it starts with a dash). If that's left out, or is just `-`, they read it from standard input,
which is also the way to store a lone dash. It's UTF-8 text of up to 1,000,000 bytes, and a longer
one is refused. `add` allows an empty description, but `update` refuses one, so that an unset variable
can't erase a history. Commands can run at the same time, and wait for each other.

`append` adds a newline and a note to the end of a description, or just the note if the description
is empty. The note is given as a description is, but can't be empty. It's one change, so if several
people add to one entry at once, every note is kept.

A description of more than 8,175 bytes is kept in parts. `layout` shows each with its number, its
entry's identifier and its size. A part's place, such as `4:0` above, isn't an identifier.

`shrink` cuts the unused pages off the end of the file, and prints how many bytes that was, or `0`.
The file grows again when it needs room. It can help after long descriptions have been deleted or
shortened, say before a backup. Nothing is moved, so it gives back only what comes after the last
page in use. **A page with a deleted entry's identifier counts as in use,** so that no other coin
ever gets that identifier. Deleting short entries therefore seldom lets it cut anything. `layout`
shows what's on the last page.

| Exit code | Meaning |
|-|-|
| 1 | Refused: no such entry or catalog, a catalog that exists already, or an unusable description or note |
| 2 | The command line is wrong |
| 3 | Damage stopped the command or was found by `list`, or the journal is from another copy |
| 4 | Reading or writing failed. No entry has changed, unless the message says that one has or may have |

## How it works

- **Pages** have 8,192 bytes and a checksum. Page 0 is a header and page 1 a map of free space, so
  entries start on page 2. A page is compacted whenever it's written (src/page_format.stet).
- **Moves.** When a record moves again, the pointer in its original slot is changed, so pointers
  never form a chain. Even the shortest entry reserves room for one (src/records.stet).
- **Long descriptions.** The record holds an index in place of the text: the address of each part,
  and a checksum of the whole. It's placed and moved like any other record, and the parts share
  pages with other records. `append` checks every part, but rewrites at most the last
  (src/catalog.stet).
- **Recovery.** A change first saves the pages that it will overwrite in `shop/journal`, then writes
  `shop/pages`, and takes effect when it removes the journal. Readers use a leftover journal's
  pages, and the next writer puts them back (src/pager.stet). So don't delete a journal. Each
  change puts a random stamp in the header and in its journal, to show that they belong together.
  `shrink` commits a header with fewer pages in that way, and only then cuts the file.
- **Backups.** While no command is running, copy the catalog's whole folder. To restore it, put that
  copy in the folder's place. If you copy its files over the old ones instead, and that leaves a
  stray journal, every command exits with 3 and says to delete it. Only then is that safe.
  **After a restore, identifiers given out since the backup was made are given out again,** so those
  envelopes need new labels.

## If a page is damaged

A command that meets a damaged page names it on standard error, and goes on if it can.

| Damaged page | What still works |
|-|-|
| A page of entries | All but `layout`, any command on an identifier that's on it, and `read` and `append` of an entry whose record or part is on it. `list` prints the other entries and exits with 3. New parts and new or moving records pass over the page, and it's never written over. `shrink` cuts only the unused pages after it, and exits with 0 |
| A map of free space | Everything. The next change that needs the map rebuilds it |
| The header | Only `list`, which prints what it can from every whole page in the file, and exits with 3 |
| An old header, which leaves out a sound page that's in use | `list`, in the same way, and `read` of an entry that's wholly on pages that the header counts |
| The journal | Only `list`, which prints what's whole in the pages as they stand, and exits with 3 |

`update` and `delete` work on an entry whose moved record or parts are damaged, so if you have the
text, you can put it back under the same identifier. They free its sound parts if its index can be
read. Otherwise that room stays lost.

If the disk can't read a page, even the header, `list` names it, goes on as it does past a damaged
one, and exits with 4. Any other command stops with 4.

There's no command to repair a page. To get back a page of entries or the header, restore a backup.
A stray journal stops every command. So does a journal that can't be read, since it may be sound:
even `list` prints nothing, and exits with 4.

## Limits

- **A page of entries that's sound but out of date,** as when a disk drops a write or a needed
  journal is deleted, isn't detected. Its old descriptions are shown, and its newer entries are lost
  and their identifiers given out again. But a long description whose parts don't match its index is
  reported as damaged. An old header isn't detected if every page that it leaves out is damaged too.
- **`shrink` may give back little.** A deleted identifier near the end of the file keeps every page
  before it. So does a moved record there, which stays put even when it's shortened.
- **A restore gives identifiers out again,** if they were first given after the backup was made.
- **A pipeline that fails partway** still replaces a description with whatever text it printed.
- **Replacing the catalog under a running command** can lose that command's change, and a backup made
  by hard links (`cp -al`) changes along with the catalog.
- **A stray journal is trusted if the header is damaged too,** so the other copy's descriptions may be
  shown. `list` also trusts it if the header can't be read.
- **Readers that keep overlapping** can keep a writer waiting for as long as they do.
- **In a folder that you may write but not list,** changes aren't safe from a power cut, `shrink`
  can't cut, and after a kill every change exits with 4 until the folder is made readable. In a
  sticky folder, another user's leftover journal also stops changes.
- **A full disk stops `delete` and `shrink`** with 4, since each needs a journal first.
- **A change that names very many damaged pages** into a pipe that nobody reads holds up other
  commands, since it keeps the catalog locked while it waits to print.

## What's proved

The proofs are about one command at a time, and suppose that nothing else changes the file meanwhile.
They stop short of three things, which are only tested:
- **That a kill or a power cut leaves the old description or the new.** The steps of recovery are
  proved, but not that they're enough.
- That the next command reads what this one saved.
- That a sound catalog is accepted. Below, a page is "damaged" if the program refuses it, and it isn't
  proved that a sound page is never refused.

**Changing an entry** (src/catalog.stet):
- After an `add` or an `update`, the identifier finds the new description, long or short. After an
  `append`, it finds the old text, a newline and the note, or just the note if there was no text.
- A `delete` marks its identifier as deleted. An `add` never takes one that's in use or deleted.
- A change is saved in one step, and reports success only if that step succeeded.
- No change alters or moves another entry, even if either of them is damaged.
- An `append` goes ahead only if the old description was there, whole. An `update` or a `delete` goes
  ahead only if there's such an entry, and isn't refused for damage to its moved record or its parts.
- A change writes a page of entries only if that page is new, or it has read it and found it sound.
- Unless it was lost, a record moves only if it wouldn't fit in its compacted page. Counting a page's
  bytes is only tested, and so is counting the entry's own old parts there as free room.
- No change leaves a chain of pointers, a pointer or an index that leads nowhere, or a moved record
  or a part that belongs to no entry, unless the catalog had such a fault already, or the entry that
  it replaces or deletes was damaged.

**Reading and listing** (src/catalog.stet):
- A `read` returns the identifier's whole description. It never says that there's no such entry, or
  that its pointer or a part is damaged, if the identifier does find a description.
- It looks at no pages but the header, the entry's own, the one that it has moved to, and one for
  each part.
- `list` finds every entry that can be read, once, in order and under its own identifier, and nothing
  else. It also finds just which pages of entries are damaged or unreadable, and which entries have
  lost a record or a part. That supposes that a page reads the same way each time, so a read that
  fails just once is only tested. Printing what it finds is partly proved, under "The command line".
- Once `list` has opened the catalog, nothing stops it. Neither a failed read of a page nor a damaged
  journal keeps it from opening one. That a damaged header doesn't is only tested.
- Neither a change nor `shrink` goes on past a failed read of the disk, and `list` doesn't succeed
  after one.

**Shrinking** (src/catalog.stet, src/pager.stet, src/main.stet):
- After a `shrink`, every identifier finds what it did before, and a deleted one stays deleted.
- Each page of entries that it drops was read, and found sound and empty. That covers the pages that
  the header counts. For any after those, see "The steps of recovery".
- It leaves no unused page at the end: the last is the header, or a page of entries that's in use or
  damaged.
- Once any interrupted command is undone, it writes only a header with the new number of pages, and
  only after a journal has the old one. It cuts the file only after that header has taken effect, and
  never makes the file longer.
- No other command drops any of the catalog's pages.

**The steps of recovery** (src/pager.stet, src/page_format.stet):
- Before a change overwrites any page, a journal is safely on disk with the old contents of all those
  pages. For a damaged map, it has the rebuilt one.
- A change writes only its own pages, and a header that counts any new ones and has the journal's
  stamp. It removes the journal only once they're all safely on disk.
- A journal reads back as it was saved, and isn't looked for until the catalog is locked. A reader
  uses its pages in place of the file's. A writer puts them all back, safely on disk, before it
  removes the journal or changes anything else.
- Any other page that's read comes from its own place in the file, and has a matching checksum.
- The catalog has as many pages as its header counts. If the header is damaged, it has every whole
  page in the file, and no change is saved. `list` also looks at every whole page if the header can't
  be read or the journal is damaged.
- Before a change or a `shrink`, each page of entries past the header's count has been read, and none
  is sound with something in a slot, unless they've all been cut off to undo an interrupted command.
- A page of entries decodes to what was encoded, and no bytes make the decoder panic.

**The command line** (src/main.stet, src/report.stet). These rules start from a command that has been
parsed. That the words you type run the right command, with the right identifier and text, is only
tested.
- `update`, `append` and `delete` act only on the identifier that they're given, and `add` and
  `append` add at most once. `read`, `list` and `layout` never open the catalog to write.
- A description or a note reaches the catalog as it was given, and is never empty for an `update` or
  an `append`. If the argument is left out or is `-`, it's standard input, less one final newline.
- `read` prints the description and a newline, `add` prints the new identifier, and `shrink` prints
  the number of bytes that it cut.
- `list` prints one line for each entry, which starts with its identifier and a tab, and has no other
  ASCII control character. **That the rest of the line is the description is only tested,** and so is
  naming the damage on standard error. It succeeds only if nothing was left out, no read failed, and
  neither the header nor the journal is damaged.

Throughout, the program's own code has no overflow or index out of range. It can panic only at a
`panic` that's written out.

## What's only tested

- Recovery as a whole. Each kind of change gets a simulated kill, power cut and disk error at each
  file operation. The built program is also killed at random, and has a write cut off in mid-page.
- That a killed `shrink` is finished by the next one, even across a power cut, and that later changes
  go just as they would have. Random histories are compared with a twin that's never shrunk.
- That a change goes on past damage, names it, and rebuilds a map rightly. Bits are flipped in
  random histories, and changes that work around damage get kills and power cuts too. Damage to each
  page of a random catalog, the header included, is tried against `list`.
- That a damaged entry's sound parts are freed, and where a lost record's replacement goes. Entries
  are replaced and deleted in random catalogs that have both damaged and out-of-date pages.
- That `read` and `layout` report an old header, and that a killed command's leftovers aren't taken
  for one. Earlier headers are put back throughout random histories.
- That `list` names each unreadable page, and doesn't call it damaged. And that with a damaged
  journal it shows only old descriptions or the new one, wherever a random update was killed.
- That a journal is told from another copy's, and has the permissions of `pages`. Backups are copied
  in at random points of random histories.
- That a command that has waited notices if the catalog was replaced meanwhile.
- That locking keeps commands apart, and that each reads what the last one committed. Commands run
  side by side, random histories are compared with a plain map, one script fills 4,100 pages, and in
  another 40 people append at once.
- That freed room is used again, how large the file gets, how much an append writes, and that an
  index always fits in a record. slow/history.py, which is run by hand, tries 9,000 notes.
- The map of free space, the choice of a page, and the count of a page's bytes. Those histories
  check them against sizes that are worked out from the format.
- That checksums catch damage, and that the files' format stays the same.
- Parsing the command line, which exit code and message each failure gets, how identifiers are
  spelled, the text and escapes of a listing's descriptions, and `init` and `layout`.

The refusal of a catalog that has run out of page numbers, at 32 TiB, isn't tested.

## What's checked at run time

Each page's checksum, the journal's checksum and stamp, that a pointer leads to its own entry's
record, and that a long description's parts are its own, in order and match its checksum, are
checked on every read. A page is checked for the room that the map promised, and a commit for
leaving no gap in the file.
