# coins

A storage engine for a coin dealer's catalog. It keeps descriptions in a file of slotted pages, each
under a permanent identifier such as `2:0` (page 2, slot 0). A description that outgrows its page
moves, and leaves a forwarding pointer, and one that's too long for any page is cut into parts. A
command that's killed leaves the old description or the new one.

## Using it

Build it with `stet build -o tmp/coins`, and put that on your PATH.

    $ coins shop init
    $ coins shop add '1909-S VDB cent'
    2:0
    $ coins shop add '1916-D dime'
    2:1
    $ coins shop append 2:0 'VF-30, ex Hale'
    $ coins shop list
    2:0	1909-S VDB cent\nVF-30, ex Hale
    2:1	1916-D dime
    $ printf '%8150s' 'a long history' | coins shop update 2:1
    $ coins shop layout
    page 2: 8,140 bytes free
      2:0 entry, 30 bytes
      2:1 forwards to 3:0
    page 3: 25 bytes free
      3:0 moved from 2:1, 8,150 bytes
    $ printf '%9000s' 'and much more' | coins shop append 2:1
    $ coins shop layout
    page 2: 0 bytes free
      2:0 entry, 30 bytes
      2:1 forwards to 3:0
      2:2 part 1 of 2:1, 8,127 bytes
    page 3: 8,153 bytes free
      3:0 moved from 2:1, in 3 parts
    page 4: 0 bytes free
      4:0 part 2 of 2:1, 8,173 bytes
    page 5: 7,322 bytes free
      5:0 part 3 of 2:1, 851 bytes
    $ coins shop delete 2:1
    $ coins shop shrink
    24576

`shop` is the catalog's folder. `add` and `update` take the description as an argument (after `--`
if it starts with a dash). If that's left out, or is just `-`, they read it from standard input,
which is also the way to store a lone dash. It's UTF-8 text of up to 1,000,000 bytes, and a longer
one is refused. Commands can run at the same time, and wait for each other.

`append` adds a newline and a note to the end of a description, or just the note if the description
is empty. The note is given as a description is, but can't be empty. It's one change, so if several
people add to one entry at once, every note is kept.

A description of more than 8,175 bytes is kept in parts. `layout` shows each with its number, its
entry's identifier and its size. A part's place, such as `4:0` above, isn't an identifier.

`shrink` cuts the unused pages off the end of the file, and prints how many bytes that was, or `0`.
The file grows again when it needs room. It helps after long descriptions have been deleted or
shortened, say before a backup. Nothing is moved, so it gives back only what comes after the last
page in use. **A page with a deleted entry's identifier counts as in use,** so that no other coin
ever gets that identifier. Deleting short entries therefore seldom lets it cut anything. `layout`
shows what's on the last page.

| Exit code | Meaning |
|-|-|
| 1 | Refused: no such entry or catalog, a catalog that exists already, or an unusable description or note |
| 2 | The command line is wrong |
| 3 | Damage stopped the command or was found by `list`, or the journal is from another copy |
| 4 | Reading or writing failed. No entry has changed, unless the message says that one has or may have |

## How it works

- **Pages** have 8,192 bytes and a checksum. Page 0 is a header and page 1 a map of free space, so
  entries start on page 2. A page is compacted whenever it's written (src/page_format.stet).
- **Moves.** When a record moves again, the pointer in its original slot is changed, so pointers
  never form a chain. Even the shortest entry reserves room for one (src/records.stet).
- **Long descriptions.** The record holds an index in place of the text: the address of each part,
  and a checksum of the whole. It's placed and moved like any other record, and the parts share
  pages with other records. `append` checks every part, but rewrites at most the last
  (src/catalog.stet).
- **Recovery.** A change first saves the pages that it will overwrite in `shop/journal`, then writes
  `shop/pages`, and takes effect when it removes the journal. Readers use a leftover journal's
  pages, and the next writer puts them back (src/pager.stet). So don't delete a journal. Each
  change puts a random stamp in the header and in its journal, to show that they belong together.
  `shrink` commits a header with fewer pages in that way, and only then cuts the file.
- **Backups.** While no command is running, copy the catalog's whole folder. To restore it, put that
  copy in the folder's place. If you copy its files over the old ones instead, and that leaves a
  stray journal, every command exits with 3 and says to delete it. Only then is that safe.
  **After a restore, identifiers given out since the backup was made are given out again,** so those
  envelopes need new labels.

## If a page is damaged

A command that meets a damaged page names it on standard error, and goes on if it can.

| Damaged page | What still works |
|-|-|
| A page of entries | All but `layout`, and `read`, `update`, `append` and `delete` of an entry whose slot, record or part is on it. `list` prints the other entries and exits with 3. New parts and new or moving records pass over the page, and it's never written over. `shrink` cuts only the unused pages after it, and exits with 0 |
| A map of free space | Everything. The next change that needs the map rebuilds it |
| The header | Only `list`, which prints what it can from every whole page in the file, and exits with 3 |

There's no command for repairs. To get back a page of entries or the header, restore a backup. A
damaged or stray journal stops every command.

A page that's sound but out of date, as when a disk drops a write or a needed journal is deleted,
isn't detected, and its old descriptions are shown. But a long description whose parts don't match
its index is reported as damaged.

## What's proved

**Of the whole catalog,** though a command loads only a few of its pages (src/catalog.stet):
- An add or an update makes the identifier find the new description, long or short, and a delete
  retires it. An append makes it find the old text, a newline and the note, or just the note if
  there was no text. An add never takes an identifier that's in use or retired. Each is one commit,
  which has every slotted page that changed, and it succeeds only if that commit did.
- No add, update, append or delete changes or moves another entry, even one on a damaged page.
- An update, an append or a delete commits only if the entry's old description was there, whole.
- A change commits a page of entries only if that page is new, or it read the page and found it
  sound. It never goes on past a failed read of the disk.
- If every pointer leads straight to its record, every index has all of its parts, and no moved
  record or part is a stray, as in a new catalog, that's still so afterward.
- The pages that a shrink keeps give every identifier the description that it had, and keep every
  retired one retired. Each page of entries that it drops was read, and found sound and empty. The
  last one that it keeps is the header, or a page of entries that's in use or damaged. It never goes
  on past a failed read of the disk.
- A read takes at most the header, the entry's own page, its record's, and one for each part.
- A read returns the identifier's whole description. "No entry", "the forwarding pointer is damaged"
  and "part of the description is damaged" are only said of an identifier that finds no description.
- A record moves only if it would overflow its compacted page, by the code's own count of its bytes.
  That the room of its own old parts there is counted as free is only tested.
- A listing has every entry that can be read once, in order and under its own identifier, and
  nothing else. It reports just the damaged slotted pages and the entries whose records or parts are
  lost, and never takes a failed read of the disk for damage. Once it has opened the catalog, no
  damage stops it. That a damaged header doesn't stop it from opening is only tested.

These compare the pages that a command reads with those that it commits. They suppose that nothing
else changes the file meanwhile, and stop short of saying that the next command reads what this one
committed. Nor do they say that a command succeeds on a sound catalog.

**Of the file** (src/pager.stet, src/page_format.stet):
- Before a commit writes anything, it has durably saved a journal with every old page that it will
  overwrite, as it read that page or, for a damaged map, as it rebuilt it. It writes only its
  changes, and a header that counts the new pages and has the journal's stamp. It removes the
  journal only after all are written and synced.
- A shrink writes no page but a header with the new count, and only once a journal has the old one.
  It cuts the file just after the counted pages, only once that journal is durably gone, and never
  makes it longer. It returns the number of bytes that it cut.
- A journal reads back as it was saved, and isn't looked for until the catalog is locked. A reader
  uses its pages in place of the file's. A writer puts them all back and syncs before it removes it,
  and never commits over a journal that it found.
- Any other page that's returned came from its own place in the file, with a matching checksum. An
  open catalog has as many pages as its header counts. If the header is damaged, it has the file's
  whole pages, and nothing is committed to it.
- A page's bytes decode to the same page, and no bytes make the decoder panic.

Those are the steps that recovery rests on. There's no model of a crash, so that they're enough is
only tested.

**Of the command line** (src/main.stet, src/report.stet):
- `update`, `append` and `delete` act only on the identifier that they're given, and `add` and
  `append` add at most once. `read`, `list` and `layout` never open the catalog to write. Only
  `shrink` drops pages from the catalog, and it prints the number of bytes that it cut.
- A description or a note reaches the catalog as it was given, and an empty note never does. If the
  argument is left out or is `-`, it's standard input, less one final newline. `read` prints a
  description with a newline, and `add` prints the new identifier.
- `list` prints one line for each entry, and succeeds only if nothing was left out and the header
  is sound. A description in a listing has no ASCII control character.
- The program's own code has no overflow or index out of range. It can panic only at a `panic`
  that's written out.

## What's only tested

- Recovery as a whole. Each kind of change gets a simulated kill, power cut and disk error at each
  file operation. The built program is also killed at random, and has a write cut off in mid-page.
- That a killed `shrink` is finished by the next one, even across a power cut, and that later changes
  go just as they would have. Random histories are compared with a twin that's never shrunk.
- That a change goes on past damage, names it, and rebuilds a map rightly. Bits are flipped in
  random histories, and changes that work around damage get kills and power cuts too. Damage to each
  page of a random catalog, the header included, is tried against `list`.
- That a journal is told from another copy's, and has the permissions of `pages`. Backups are copied
  in at random points of random histories.
- That a command that has waited notices if the catalog was replaced meanwhile.
- That locking keeps commands apart, and that each reads what the last one committed. Commands run
  side by side, random histories are compared with a plain map, one script fills 4,100 pages, and in
  another 40 people append at once.
- That freed room is used again, how large the file gets, how much an append writes, and that an
  index always fits in a record. slow/history.py, which is run by hand, tries 9,000 notes.
- The map of free space, the choice of a page, and the count of a page's bytes. Those histories
  check them against sizes that are worked out from the format.
- That checksums catch damage, and that the files' format stays the same.
- Which exit code and message each failure gets, how identifiers are spelled, the rest of a
  listing's escapes, and `init` and `layout`.

The refusal of a catalog that has run out of page numbers, at 32 TiB, isn't tested.

## What's checked at run time

Each page's checksum, the journal's checksum and stamp, that a pointer leads to its own entry's
record, and that a long description's parts are its own, in order and match its checksum, are
checked on every read. A page is checked for the room that the map promised, and a commit for
leaving no gap in the file.
