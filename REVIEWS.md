# Reviews

## 2027-01-07, at 8eba3ff
I tried the built program with about 85 odd Markdown and HTML documents, 40,000 random ones, and megabytes of repeated markup. I gave it odd replies and names, a 500 MB result, 100,000 starting points, and workers that crash, hang, write without end or leave daemons, also with few open files. I moved, replaced, cut, linked and piped into a journal in use. 720 runs with `--journal` and `--again`, on graphs that changed between runs, all matched a plain search. I found three bugs, and none in depths, chains, duplicates or `--again`. I didn't try a real limit on processes, or a real power cut.

### Bugs, worst first
**1. Markdown loses ordinary links, with exit code 0, after a block of code that's commented out.** Run `ripple crawl a.md`, where missing.md doesn't exist and a.md is:

    # Guide

    <!-- ```sh
    make old
    ``` -->

    See [setup](missing.md).

- Right: missing.md is a failed item, and the exit code is 1. README.md says that links are followed, and NOTES.md leaves out only those in code. This one is in plain prose, as Go's CommonMark parser (rsc.io/markdown) agrees.
- Seen: only a.md is listed, with exit code 0 and no warning. If a real fenced block comes later, the prose before it is skipped, and a sample link inside it is reported as a failed item.

Each of these four documents loses its link in the same way, and that parser finds it in each:

    <pre>
    ~~~~~~^~~
    </pre>

    See [setup](missing.md).

With a stray backtick in a comment:

    <!-- don`t edit -->
    See [setup](missing.md) and run `make`.

With a span of code that's wrapped before a `|`:

    Run `ls
    | wc` as [setup](missing.md) says, then `make`.

With a table that has no outer bars:

    Key | Page
    --|--
    ` | [console](missing.md)
    `F1` | help

**2. If the root is a link that's switched during a run, the journal keeps another folder's results as this one's.** Folders v1 and v2 each have 1.md to 6.md, which hold `# v1` or `# v2`, and an index.md that links to all six. To make its visit last 0.4 s, I padded index.md with five million short paragraphs. On four cores:

    ln -s v1 current
    (sleep 0.2; ln -sfn v2 current) &
    ripple crawl --root current --journal run.log index.md
    ripple crawl --root v1 --journal run.log index.md

- Right: the second run shows the title v1 for all six, since nothing in v1 ever changed. README.md says that a journal is for one root, with links followed, and rule 12 in NOTES.md says that a saved result is never given to another item.
- Seen: both runs show v2 for four of the six, and exit with 0 and no warning. The journal names v1 as its root, and the second run takes all seven results from it.

**3. One Ctrl-C while a very large journal is being taken up loses all of the output.** The journal has five million items (390 MB), named 0 to N-1. Item i refers to 2i+1 and 2i+2 if they exist, and to 7919i and 104729i modulo N. Run `ripple crawl -w ./worker --journal run.log 0`, which takes 33 s if left alone, and send one SIGINT after 0.5 s.

- Right: the items are printed. README.md says that Ctrl-C prints what was found so far, and NOTES.md that it "doesn't interrupt taking up a journal, so all that it reaches is still printed".
- Seen: 10 s later it says "stopped: the grace period after a signal ran out", and ends with no output and no summary. The journal keeps its size. With three million items, all were printed.

### For the owner to decide
README.md or NOTES.md allows each of these. I tried them, and they could hurt a user.
1. **A removed document comes back as visited.** Save g.md, remove it, and run with `--again g.md`: it fails, with exit code 1. The next run shows its old result, with exit code 0. This is the open question in NOTES.md.
2. **`--again` may do nothing, and not say so.** If the named item is too deep or isn't reached, there's no warning, the exit code is 0, and later runs show the old result. Should it warn, as it does for a name with no saved result?
3. **Two different workers can share a journal.** `-w ./w --journal ../run.log`, run from two folders that each have their own `w`, gives the second the first one's results, with exit code 0.
4. **A shared item waits behind a backlog.** A refers to 300 items and then to s, and B refers only to s. With `-j2`, if A replies first, s waits behind A's 300, though it's all that B has to do.
5. **A worker that never replies holds up the run without a word,** unless there's a `--timeout`. Forgetting to flush is enough.
6. **A title may come from outside the text.** `# Copyright 2026` in YAML front matter, or a heading inside `<!-- -->`, is taken ahead of the real heading. In HTML, an SVG icon's `<title>` is taken if the page has none before it.

### What's called proved
I planted six slips in a scratch copy, one at a time, and each passed every proof. README.md now says where those proofs stop.
- The tests caught five: handing out items out of turn, dropping `--depth` for the built-in worker, ignoring `--again`, ignoring a failure of the journal's final sync, and forgetting the results after a signal.
- **The tests and scripts missed the sixth:** handing out items only when no worker owes a reply, so that one slow item idles all the other workers. README.md had called that proved. The committed program does keep its workers busy.
