# Notes

## Open questions about the spec
There are none.

## Rules that must always hold
1. Each item has one result, however many workers discover it. A worker that fails never makes an item disappear, or gives it another item's result.
2. The run ends only when nothing is queued and no worker owes a reply, and then it does end. It's only cut short by a signal, or when work remains, no worker is left and none can be started. A failed start never loses an item, uses up a try or leaves the run waiting for ever. Asking for more workers than the system allows never changes the output or the exit code, so long as one can run.
3. Every item within the depth limit is visited, even if it was first found by a route that was too long. No item beyond the limit is.
4. The chain that's shown for an item is real, and no chain that was discovered is shorter.
5. A starting point with a lot of work, or slow work, doesn't take more than its share of the workers while others wait. If one has work and no worker, it never waits for another's backlog, but only for items that were already handed out, and at most one more of each other starting point's.
6. The run never waits with an item queued while a worker is idle, or while another can be started.
7. However long the queue or a reply gets, the pipes don't jam.
8. Each item gets exactly one line of output, and one Ctrl-C, SIGTERM or SIGHUP never costs a line or the summary. The exit code is 0 only if every item within the limit has a result.
9. A run with a journal prints exactly what a run without one would, if its workers gave the saved replies for the saved items that `--again` doesn't name. That's so however often earlier runs were killed, and wherever. Those items are never given to a worker, and never need one or wait for one.
10. A saved result is never lost or given to another item, whatever its name or size. It's only replaced by a new result for an item that `--again` names, and later runs then show that result and follow only its references.
11. Even SIGKILL loses at most one finished visit for each worker, and a journal that's cut off at any byte loses only its incomplete entry.
12. A run whose journal is refused prints nothing, visits nothing and leaves the file as it was.
13. A Markdown link outside code is never skipped as code. Code is what CommonMark, with GitHub's tables, makes code.
14. A whole run uses the folder that its root led to when it began. Switching the root's link never puts another folder's results in its output or its journal.

All of them hold however few workers there are, and with a journal or without.

## Other rules

### Chains and shares
- Of two chains that are equally short, the one whose last reference comes from the first name in byte order is shown. Items at one depth are printed in byte order too. So the output doesn't depend on which worker was quicker.
- Shares go by workers, and not by time spent. So with fewer workers than starting points, a quick one does wait for the others' slow items.
- If several starting points are equally near an item, it counts against the first to reach it, and may wait behind that one's backlog. It only moves if it's still waiting when a nearer one finds it.

### Workers
- Workers are started as they're needed. After a failed start, one that exits is replaced if possible, and the pool may then grow again, as far as `--jobs`.
- A built-in worker that exits before it's ready for its first item has failed to start. A worker of the user's has started once the system has run it. So any exit after that can use up a try, even for lack of memory, or just as it's handed an item.
- Without `--timeout`, a worker that stays alive and never replies holds up the run until Ctrl-C, even if it has closed its input or its output.
- `--timeout` only runs while a worker owes a reply, and counts only the time that this program spends waiting for workers. So in a busy run a hung worker is stopped later than the clock would say.
- A second try counts against its starting point while it waits. It only goes to a running worker after a start has just failed. If that worker exits with code 0, it may have been about to, so the item keeps its try, provided that two workers are left or a new one can be started.
- A reply's `error` counts for more than its `result`, and isn't tried again. Its `next` is followed either way. A field of any other name makes it a bad reply, and so does a name that's repeated in an object, even inside the result.
- A worker that writes a line when it owes nothing is stopped. A reply that arrives while a worker is being stopped for taking too long still counts, but that worker gets no more items.
- At the end, a worker has 2 seconds to exit before SIGTERM, and 2 more before SIGKILL. Its exit code is then ignored. The processes that it started end with it.
- A worker's standard error is this program's.

### Signals
- A Ctrl-C counts as the second if it comes 200 ms or more after any of the three signals. A sooner one is taken for a copy of the first. A further SIGTERM or SIGHUP doesn't end the program any sooner.
- A signal doesn't interrupt taking up a journal, so all that it reaches is still printed.

### The journal
- A journal isn't written to until there's a result to save. Any worker or root may use one that's empty, or is cut off before the end of the line that names them.
- A journal's last entry is dropped if it's damaged, just as if it were incomplete. It stays in the file until the next result takes its place.
- A run waits for the disk once, at its end, so only a run that has ended is safe from a power cut. If the disk fails then, that's a failure to save, and the journal goes back to what it held before the run.
- Moving, removing, cutting or adding to the journal during a run is a failure to save.
- For the built-in worker, an item for `--again` is read as a starting point is, so `./guide.md` means `guide.md`. For a worker of the user's, it's the exact name.
- A run never follows a named item's old references, even if the new visit fails or no worker can run. The summary doesn't count that item as from the journal.
- A new result is added to the journal, and the one that it replaces stays in the file. So if the new entry is cut off or dropped, the old result counts again.

### Paths and links
- For the built-in worker, a starting point can't be an absolute path, and a link that begins with / starts from the root. A link's query and fragment are ignored, and so is a link that has nothing else.
- Errors name a file by the root as it was typed, even once that leads somewhere else. If the run's folder is moved, workers are still started in it. If it's removed, no more can be.
- A base is read from its page's own place: `v2/` and `v2/start.html` both mean the folder v2, and `..` is the folder above. It doesn't move the root. As in a browser, a `data:` or `javascript:` base counts as the page itself. No `<base>` is a link.
- In an HTML link or base, a backslash counts as a slash, and tabs and line breaks are dropped. An escape such as `%5C` still stands for its own character.
- Documents are read as UTF-8.

### Markdown
- Lines end with LF, CR LF or CR. CommonMark means version 0.31. Its parsers differ over a line such as `2) b` that follows a paragraph in a quote or a list, but isn't inside it. Here that begins a list.
- Links are read leniently. Those in indented code are followed, unless it has a fence or a span of code around them. So are those in HTML and comments, even between backticks, every definition, used or not, and a `](target)` that no `[` opens. HTML's own `href` and `src` are ignored there.
- Front matter runs from a first line of just `---` to the next such line, and without that second line there's none. If it leaves a fence or HTML open, the body is read both with it and without it, and a link that either reading finds is followed.
- A heading isn't a title if it has no text, or a tab after its `#`. One that comes straight after `<div>`, with no blank line, is still inside the HTML.
- A title keeps any markup that's in it. Closing `#` signs after a space are dropped, and an underlined heading's lines are joined by one space.
- For titles, a comment counts if it opens in a block of HTML. One that opens partway through a paragraph's line can't hide a later heading, since CommonMark shows that.
