# coins

`coins` keeps a coin dealer's catalog. Each entry gets a permanent identifier, such as `2:0` (page 2,
slot 0), to write on the coin's envelope. Its description can then grow from a few words into a long
history, and the identifier still finds it. If a command is killed, the catalog has either the whole
old description or the whole new one.

## Using it

Build it with `stet build -o tmp/coins`, and put that on your PATH. The first argument is the
catalog's folder.

    $ coins shop init
    $ coins shop add '1909-S VDB cent'
    2:0
    $ coins shop add '1916 dime'
    2:1
    $ coins shop append 2:0 'VF-30, ex Hale'
    $ coins shop read 2:0
    1909-S VDB cent
    VF-30, ex Hale
    $ coins shop update 2:1 '1916-D dime'
    $ coins shop list
    2:0	1909-S VDB cent\nVF-30, ex Hale
    2:1	1916-D dime
    $ printf '%8150s' 'a long history' | coins shop update 2:1
    $ coins shop layout
    page 2: 8,140 bytes free
      2:0 entry, 30 bytes
      2:1 forwards to 3:0
    page 3: 25 bytes free
      3:0 moved from 2:1, 8,150 bytes
    $ coins shop delete 2:1
    $ coins shop shrink
    8192

- **`add` and `update`** take a description, which is UTF-8 text of up to 1,000,000 bytes. Give it as
  an argument, after `--` if it starts with a dash. If the argument is left out or is just `-`, they
  read standard input and drop one final newline, which `read` adds back. `add` allows an empty
  description, but `update` refuses one, so that an unset variable can't erase a history.
- **`append`** adds a newline and a note to a description, or just the note if the description is
  empty. The note is given in the same way, and can't be empty.
- **`layout`** shows what each page holds. The place of a moved record or a part, such as `3:0`
  above, isn't an identifier.
- **`shrink`** cuts the unused pages off the end of the file, and prints how many bytes that was. It
  moves nothing, so it may give back little (see "Limits").

Commands can run at the same time, and wait for each other. If several people append to one entry at
once, every note is kept.

| Exit code | Meaning |
|-|-|
| 1 | Refused: no such entry or catalog, a catalog that exists already, or an unusable description or note |
| 2 | The command line is wrong |
| 3 | Damage stopped the command or was found by `list`, or the journal is from another copy |
| 4 | Reading or writing failed. No entry has changed, unless the message says that one has or may have |

**To back up a catalog,** copy its whole folder while no command is running. To restore it, put that
copy in the folder's place. If you copy its files over the old ones instead, and that leaves a stray
journal, every command exits with 3 and says to delete it. Never delete a journal otherwise.

## If something is damaged

A command that meets a damaged page names it on standard error, and goes on if it can. `list` prints
every entry that it can read whole, and then exits with 3.

| What's damaged | What stops | What still works |
|-|-|-|
| A page of entries | `layout` stops, and so does any command on an identifier of that page. `read` and `append` stop if the entry's moved record or one of its parts is there. | Everything else works. Changes pass over the page, and never write on it. `shrink` cuts only the unused pages after it, and exits with 0. |
| A map of free space | Nothing stops. | The next change that needs the map rebuilds it. |
| The header | Every command but `list` stops. | `list` looks at every whole page in the file. |
| The header is old, and leaves out a sound page that's in use | `layout`, `shrink` and every change stop. `read` stops if any of the entry is on such a page. | `list` looks at every whole page, and `read` works for the other entries. |
| The journal | Every command but `list` stops. | `list` prints what's whole in the pages as they stand. |

`update` and `delete` work on an entry whose moved record or parts are damaged, so if you have the
text, you can put it back under the same identifier. They free its sound parts if its index can be
read. Otherwise that room stays lost. There's no command to repair a page of entries or the header,
so to get one back, restore a backup.

A page that the disk can't read isn't called damaged, since it may be sound. `list` names it, even if
it's the header, goes on, and exits with 4. Any other command stops with 4. If it's the journal that
can't be read, `list` stops with 4 too, and prints no entries.

## Limits

- **A page of entries that's sound but out of date,** as when a disk drops a write or a needed
  journal is deleted, isn't detected. Its old descriptions are shown, and its newer entries are lost
  and their identifiers given out again. But a long description whose parts don't match its index is
  reported as damaged. An old header isn't detected if every page that it leaves out is damaged too.
- **`shrink` may give back little.** A deleted identifier near the end of the file keeps every page
  before it. So does a moved record there, which stays put even when it's shortened.
- **A restore gives identifiers out again,** if they were first given after the backup was made.
  Those envelopes need new labels.
- **A pipeline that fails partway** still replaces a description with whatever text it printed.
- **Replacing the catalog under a running command** can lose that command's change. A backup made by
  hard links (`cp -al`) changes along with the catalog, and using both can lose changes.
- **A stray journal is trusted if the header is damaged too,** so the other copy's descriptions may be
  shown. `list` also trusts it if the header can't be read.
- **Readers that keep overlapping** can keep a writer waiting for as long as they do.
- **In a folder that you may write but not list,** changes aren't safe from a power cut, `shrink`
  can't cut, and after a kill every change exits with 4 until the folder is made readable. In a
  sticky folder, another user's leftover journal also stops changes.
- **A full disk stops `delete` and `shrink`** with 4, since each needs a journal first.
- **A change that names very many damaged pages** into a pipe that nobody reads holds up other
  commands, since it keeps the catalog locked while it waits to print.

## How it works

- **Pages** have 8,192 bytes and a checksum. Page 0 is a header and page 1 a map of free space, so
  entries start on page 2. A page is compacted whenever it's written (src/page_format.stet).
- **A record that outgrows its page** moves, and leaves a forwarding pointer in its original slot. If
  it moves again, that pointer is changed, so pointers never form a chain (src/records.stet).
- **A description of more than 8,175 bytes** is cut into parts. Its record then holds an index, with
  the address of each part and a checksum of the whole (src/catalog/descriptions.stet).
- **A change** first saves the pages that it will overwrite in `shop/journal`, then writes
  `shop/pages`, and takes effect when it removes the journal. Readers use a leftover journal's pages,
  and the next writer puts them back. A random stamp in the header and the journal shows that they
  belong together (src/pager.stet).

To read the code, begin with the commands in src/catalog.stet. To check it, run `stet prove
--thorough` and `stet test --thorough --scripts`.

## What's proved

The proofs are about one command at a time, once its command line has been parsed. They suppose that
nothing else changes the file meanwhile, and that a page reads the same way each time. They call a
page damaged if the program refuses it.

- **A change does what it says.** After `add`, `update` or `append`, the identifier finds exactly the
  text that it should. `delete` retires its identifier, and `add` never takes one that's in use or
  retired. `update` is never given an empty description.
- **It harms nothing else.** No change alters or moves another entry, and each page of entries that it
  writes is new or was found sound. It leaves no chain of pointers, broken pointer, or stray record
  or part, unless the catalog had such a fault already or the entry was damaged.
- **A record moves only if it's lost, or wouldn't fit in its compacted page.** Counting that page's
  bytes is only tested.
- **`read` prints the whole description,** and looks only at the header and the entry's own pages.
- **`list` finds every entry that can be read,** once, in order and under its own identifier, and
  prints one line for each. It succeeds only if it met no damage and no failed read. That the rest of
  the line is the description is only tested.
- **`shrink` changes no entry.** Of the pages of entries that the header counts, it cuts only sound,
  empty ones, and leaves none of those at the end.
- **The steps of recovery come in the right order.** Before a page is overwritten, the journal safely
  has its old contents, or the rebuilt ones of a damaged map. The journal is removed only once the new
  pages are safely on disk, and a change reports success only after that. A reader uses a leftover
  journal, and a writer first puts its pages back.
- **A page of entries decodes to what was encoded,** and the program's own code has no overflow or
  index out of range.

`stet prove --list-claims` prints the exact claims, of which these are the main ones.

## What's only tested

- **That a kill or a power cut leaves the old description or the new.** The steps are proved, but not
  that they're enough. Each kind of change, and `shrink`, gets a simulated kill, power cut and disk
  error at each file operation. The built program is also killed at random.
- That a sound catalog is accepted, that each command reads what the last one saved, and that locking
  keeps commands apart. Random histories are compared with a plain map, and commands run side by
  side.
- That checksums catch damage, that commands name it and go on as the table above says, and that a
  map is rebuilt rightly. Random catalogs get flipped bits, failed reads, old pages and old headers.
- That a journal is told from another copy's and has the permissions of `pages`, and that a command
  that has waited notices if the catalog was replaced.
- Which page a record goes to, that freed room is used again, how large the file gets, and how much
  an append writes. slow/history.py, which is run by hand, tries 9,000 notes.
- The command line, the messages and exit codes, the files' format, and `init` and `layout`.

Checksums, and that a pointer or an index leads to its entry's own record or parts, are checked on
every read. That an index fits in a record, and that a change leaves no gap in the file, are checked
on every write. The refusal of a catalog that has run out of page numbers, at 32 TiB, isn't tested.
