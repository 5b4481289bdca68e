# coins

A storage engine for a coin dealer's catalog. It keeps descriptions in a file of slotted pages, each
under a permanent identifier such as `2:0` (page 2, slot 0). A description that outgrows its page
moves, and leaves a forwarding pointer. A command that's killed leaves the old description or the
new one.

## Using it

Build it with `stet build -o tmp/coins`, and put that on your PATH.

    $ coins shop init
    $ coins shop add '1909-S VDB cent'
    2:0
    $ coins shop add '1916-D dime'
    2:1
    $ { coins shop read 2:0; echo 'VF-30, ex Hale'; } | coins shop update 2:0
    $ coins shop list
    2:0	1909-S VDB cent\nVF-30, ex Hale
    2:1	1916-D dime
    $ printf '%8150s' 'a long history' | coins shop update 2:1
    $ coins shop layout
    page 2: 8,140 bytes free
      2:0 entry, 30 bytes
      2:1 forwards to 3:0
    page 3: 25 bytes free
      3:0 moved from 2:1, 8,150 bytes
    $ coins shop delete 2:1

`shop` is the catalog's folder. `add` and `update` take the description as an argument (after `--`
if it starts with a dash), or else from standard input. It's UTF-8 text of up to 8,175 bytes, and a
longer one is refused. Commands can run at the same time, and wait for each other.

| Exit code | Meaning |
|-|-|
| 1 | Refused: no such entry or catalog, a catalog that exists already, or an unusable description |
| 2 | The command line is wrong |
| 3 | The catalog is damaged |
| 4 | Reading or writing failed. No entry has changed, unless the message says that one has or may have |

## How it works

- **Pages** have 8,192 bytes and a checksum. Page 0 is a header and page 1 a map of free space, so
  entries start on page 2. A page is compacted whenever it's written (src/page_format.stet).
- **Moves.** When a record moves again, the pointer in its original slot is changed, so pointers
  never form a chain. Even the shortest entry reserves room for one (src/records.stet).
- **Recovery.** A change first saves the pages that it will overwrite in `shop/journal`, then writes
  `shop/pages`, and takes effect when it removes the journal. Readers use a leftover journal's
  pages, and the next writer puts them back (src/pager.stet). So never delete a journal. To back up
  a catalog, copy its whole folder while no command is running.

## What's proved

Of pages in memory:
- An add or an update makes the identifier find the new description, and a delete retires it. An add
  never takes an identifier that's in use or retired. Only an identifier that finds nothing is
  refused, and then nothing changes.
- No add, update or delete changes or moves another entry.
- Those three keep every pointer leading straight to its record, and leave no moved record without a
  pointer. Loading an entry reads at most two pages.
- A page's identifiers are each listed once, and a slot that a record has moved to isn't among them.
- A record moves only if it would overflow its compacted page. That goes by the code's own count of
  a page's bytes, which is only tested against the format.
- A page's bytes decode to the same page, and no bytes make the decoder panic.

Of the disk, only the order of a change's steps: it saves a journal before it writes a page, and
syncs after its last write and before it removes the journal.

## What's only tested

- Recovery. Each kind of change gets a simulated kill, power cut and disk error at each file
  operation. The built program is also killed at random, and has a write cut off in mid-page.
- That commands load and save the right pages, and that a listing covers them all. Random
  histories are compared with a plain map, and one script fills 4,100 pages.
- The map of free space, locking, checksums and the command line.

Each page's checksum, and that a pointer leads to its own entry's record, are checked on every read.
