# Reviews

## 2027-01-07, at 8eba3ff
I tried the built program with about 85 odd Markdown and HTML documents, 40,000 random ones, and megabytes of repeated markup. I gave it odd replies and names, a 500 MB result, 100,000 starting points, and workers that crash, hang, write without end or leave daemons, also with few open files. I moved, replaced, cut, linked and piped into a journal in use. 720 runs with `--journal` and `--again`, on graphs that changed between runs, all matched a plain search. I found three bugs, and none in depths, chains, duplicates or `--again`. I didn't try a real limit on processes, or a real power cut.

### Bugs, worst first
**1. Markdown loses ordinary links, with exit code 0, after a block of code that's commented out.** Run `ripple crawl a.md`, where missing.md doesn't exist and a.md is:

    # Guide

    <!-- ```sh
    make old
    ``` -->

    See [setup](missing.md).

- Right: missing.md is a failed item, and the exit code is 1. README.md says that links are followed, and NOTES.md leaves out only those in code. This one is in plain prose, as Go's CommonMark parser (rsc.io/markdown) agrees.
- Seen: only a.md is listed, with exit code 0 and no warning. If a real fenced block comes later, the prose before it is skipped, and a sample link inside it is reported as a failed item.

Each of these four documents loses its link in the same way, and that parser finds it in each:

    <pre>
    ~~~~~~^~~
    </pre>

    See [setup](missing.md).

With a stray backtick in a comment:

    <!-- don`t edit -->
    See [setup](missing.md) and run `make`.

With a span of code that's wrapped before a `|`:

    Run `ls
    | wc` as [setup](missing.md) says, then `make`.

With a table that has no outer bars:

    Key | Page
    --|--
    ` | [console](missing.md)
    `F1` | help

**2. If the root is a link that's switched during a run, the journal keeps another folder's results as this one's.** Folders v1 and v2 each have 1.md to 6.md, which hold `# v1` or `# v2`, and an index.md that links to all six. To make its visit last 0.4 s, I padded index.md with five million short paragraphs. On four cores:

    ln -s v1 current
    (sleep 0.2; ln -sfn v2 current) &
    ripple crawl --root current --journal run.log index.md
    ripple crawl --root v1 --journal run.log index.md

- Right: the second run shows the title v1 for all six, since nothing in v1 ever changed. README.md says that a journal is for one root, with links followed, and rule 12 in NOTES.md says that a saved result is never given to another item.
- Seen: both runs show v2 for four of the six, and exit with 0 and no warning. The journal names v1 as its root, and the second run takes all seven results from it.

**3. One Ctrl-C while a very large journal is being taken up loses all of the output.** The journal has five million items (390 MB), named 0 to N-1. Item i refers to 2i+1 and 2i+2 if they exist, and to 7919i and 104729i modulo N. Run `ripple crawl -w ./worker --journal run.log 0`, which takes 33 s if left alone, and send one SIGINT after 0.5 s.

- Right: the items are printed. README.md says that Ctrl-C prints what was found so far, and NOTES.md that it "doesn't interrupt taking up a journal, so all that it reaches is still printed".
- Seen: 10 s later it says "stopped: the grace period after a signal ran out", and ends with no output and no summary. The journal keeps its size. With three million items, all were printed.

### For the owner to decide
README.md or NOTES.md allows each of these. I tried them, and they could hurt a user.
1. **A removed document comes back as visited.** Save g.md, remove it, and run with `--again g.md`: it fails, with exit code 1. The next run shows its old result, with exit code 0. This is the open question in NOTES.md.
2. **`--again` may do nothing, and not say so.** If the named item is too deep or isn't reached, there's no warning, the exit code is 0, and later runs show the old result. Should it warn, as it does for a name with no saved result?
3. **Two different workers can share a journal.** `-w ./w --journal ../run.log`, run from two folders that each have their own `w`, gives the second the first one's results, with exit code 0.
4. **A shared item waits behind a backlog.** A refers to 300 items and then to s, and B refers only to s. With `-j2`, if A replies first, s waits behind A's 300, though it's all that B has to do.
5. **A worker that never replies holds up the run without a word,** unless there's a `--timeout`. Forgetting to flush is enough.
6. **A title may come from outside the text.** `# Copyright 2026` in YAML front matter, or a heading inside `<!-- -->`, is taken ahead of the real heading. In HTML, an SVG icon's `<title>` is taken if the page has none before it.

### What's called proved
I planted six slips in a scratch copy, one at a time, and each passed every proof. README.md now says where those proofs stop.
- The tests caught five: handing out items out of turn, dropping `--depth` for the built-in worker, ignoring `--again`, ignoring a failure of the journal's final sync, and forgetting the results after a signal.
- **The tests and scripts missed the sixth:** handing out items only when no worker owes a reply, so that one slow item idles all the other workers. README.md had called that proved. The committed program does keep its workers busy.

## 2027-01-07, at aa93a23
I looked where the review above didn't: real documents, terminals, failing system calls and the order of replies. Its three bugs are still there to be fixed, since no code has changed.
- A crawl of Rust's HTML documentation (32,591 items) had the links and titles that Python's parser finds, and was the same with a journal. In 455 real Markdown files, no link that Go's CommonMark parser finds was lost. I also compared about 60 odd documents with that parser.
- Signals cost no output under `nohup` or `timeout`, with 3,000 workers, or with workers that ignore SIGTERM or have children in another session. Nor did a slow or non-blocking reader.
- I made ten system calls fail at various points while workers were starting, and failed the journal's sync. No run hung, or exited with 0 and a wrong answer.
- I tried closed standard streams, odd paths and options, replacing the program during a run, and results at JSON's edges. One that's nested 10,000 deep is saved and read back, and a deeper one is a bad reply.

I found four more bugs, and none in depths, chains or duplicates. I didn't try a real limit on processes, a real power cut, or files that the user may not read.

### Bugs, worst first
**1. Markdown loses a link, with exit code 0, in a table that has a backtick in an earlier cell.** Unlike the table in the review above, this one has its outer bars, and both backticks are in one row. Run `ripple crawl a.md`, where missing.md doesn't exist and a.md is:

    | Key | Page | Command |
    |-|-|-|
    | ` | [console](missing.md) | `toggle` |

- Right: missing.md is a failed item, and the exit code is 1. NOTES.md leaves out only links in code, and a span of code can't cross cells. Go's parser (rsc.io/markdown) finds the link.
- Seen: only a.md is listed, with exit code 0 and no warning. It's the same if the first cell is ``<kbd>`</kbd>``.

So it is with a span of code that's wrapped before a number. Only a list that begins at 1 can interrupt a paragraph, and that parser finds this link too:

    Run `(make || exit
    2) &` as [setup](missing.md) says, then `wait`.

**2. A second starting point can turn seconds into minutes, with no journal.** For each i from 0 to 99,999, there's an empty pic/i.png, a post/i.md that links to the next post, and a note/i.md that links to post/i.md. index.md links to all the pictures, and then to all the notes, in order.

    ripple crawl -j1 index.md
    ripple crawl -j1 index.md post/0.md

- Right: both take about as long, since they visit the same 300,001 items, and no chain in the output has more than three. The slow case that README.md describes, and that the owner accepted, is about a journal's saved items.
- Seen: 13 s and 190 s. With `-j2` it's 6 s and 86 s, and with four workers 5 s and 11 to 17 s. With a quarter of the files, the second command takes 14 s, so the time grows nearly as the square.

**3. Time spent suspended by Ctrl-Z is held against a worker whose reply is larger than a pipe.** The worker sleeps for 0.5 s, and replies with a result of 1 MB. Run `ripple crawl -w ./worker -t 2s a`. After 0.3 s send SIGTSTP, and 3 s later SIGCONT. After 0.3 s more, do both again.

- Right: a is visited, as it is without the pauses. The worker was ready in time, and only waited for ripple to read. NOTES.md says that `--timeout` counts only the time spent waiting for workers, and not the time when no pipe is served.
- Seen: a fails with "the worker took too long", and the exit code is 1, in three runs of three. So it does with 300 KB, but not with 100 KB. One pause alone costs the item a try.

**4. After `stty tostop`, a worker that logs a line fails its item.** The worker prints "visiting a" on standard error, and then replies. In a terminal, in the foreground, run `stty tostop; ripple crawl -w ./worker a`.

- Right: the line is shown and a is visited, as without `tostop`, which is only meant to stop background jobs. NOTES.md says that a worker's standard error is this program's.
- Seen: a fails with "the worker needed the terminal", and the exit code is 1. There's also advice that's meant for a programmer: "To keep the child in the foreground, use group: :inherit".

With any terminal settings, a worker that asks for a password on /dev/tty fails in the same way. Neither README.md nor NOTES.md says that it can't ask.

### For the owner to decide
An owner could have wanted each of these. I tried them, and they could hurt a user.
1. **Ctrl-C just after the last visit throws the results away.** Sent as printing began, it left 475 lines of 300,001 in the output file, with no summary, and the program ended by the signal. A moment earlier, it would have printed all that was found. Should it finish printing to a file or a pipe?
2. **Some common references are never checked,** and the exit code is 0: `<img src>` and `<a href>` in Markdown, `srcset` and `<meta http-equiv="refresh">` in HTML, and every link of a page that's in UTF-16.
3. **A worker's time to start up counts against its first item.** With `-t 1s`, one that takes 1.5 s to load and no time for an item fails every item, since each try gets a new worker.
4. **A worker that saves its own work at the end may be stopped first.** One that needed 3 s after its input ended never wrote its file. There was no warning, and the exit code was 0.
5. **The output may go into the journal.** `--journal run.log >> run.log 2>&1` exits with 0, and the next run refuses the journal. README.md's own name for it, run.log, makes that slip easy.
6. **A title may be wrong.** `# Guide #` gives "Guide #". A heading that's underlined with `=====` is passed over for a later `# Appendix`.
