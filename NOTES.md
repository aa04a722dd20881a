# Notes

## Open questions about the spec
There are none.

## Rules that must always hold
1. Each item has one result, however many workers discover it.
2. The run ends only when nothing is queued and no worker owes a reply, and then it does end. It's only cut short by a signal, or when work remains, no worker is left and none can be started.
3. Every item within the depth limit is visited, even if it was first found by a route that was too long. No item beyond the limit is.
4. The chain that's shown for an item is real, and no chain that was discovered is shorter.
5. A starting point with a lot of work, or slow work, doesn't take more than its share of the workers while others wait. A starting point never waits for another's backlog. If it has work and no worker, it waits only for items that were already handed out, and at most one more of each other starting point's.
6. However long the queue or a reply gets, the pipes don't jam.
7. A worker that fails never makes an item disappear, or gives it another item's result.
8. Each item gets exactly one line of output, and the exit code is 0 only if every item within the limit has a result.
9. Asking for more workers than the system allows never changes the output or the exit code, so long as one can run. The rules above hold however few there are.
10. A failed start never loses an item, uses up a try or leaves the run waiting for ever.
11. A run with a journal prints exactly what a run without one would, if its workers gave the saved replies for the saved items that `--again` doesn't name. That's so however often earlier runs were killed, and wherever. The rules above hold with a journal too.
12. A saved result is never lost or given to another item, whatever its name or size. It's only replaced by a new result for an item that `--again` names, and a saved item that isn't named is never given to a worker.
13. Even SIGKILL loses at most one finished visit for each worker, and a journal that's cut off at any byte loses only its incomplete entry.
14. Saved results need no worker, and never wait for one.
15. A run whose journal is refused prints nothing, visits nothing and leaves the file as it was.
16. Once a named item's new result is saved, later runs show that result and follow only its new references, until it's named again.
17. A Markdown link outside code is never skipped as code. Code is what CommonMark, with GitHub's tables, makes code.
18. A whole run uses the folder that its root led to when it began. Switching the root's link never puts another folder's results in its output or its journal.
19. One Ctrl-C, SIGTERM or SIGHUP never costs a line of the output, or the summary.
20. The run never waits with an item queued while a worker is idle, or while another can be started.

## Other rules
- A worker is a child process that answers one line of JSON with another: the built-in one, or any that the user names.
- Shares go by workers, and not by time spent. A free worker goes to the starting point that has the fewest, and those with equally few take turns. So with fewer workers than starting points, a quick one does wait for the others' slow items.
- If a worker dies or hangs while it owes a reply, the item gets one more try, and then it's recorded as failed. So an item may be asked for more than once, though only one result is recorded. A worker that exits just as it's handed an item uses up a try too.
- A worker has only hung when `--timeout` runs out. There's no default, since a slow visit is legitimate. Without one, a worker that stays alive and never replies holds up the run until Ctrl-C, even if it has closed its input or its output.
- A reply has no size limit. `--timeout` only stops a worker that writes without end while it owes a reply.
- An item beyond the depth limit is part of the output, with its chain and no result, so that the user can see where the run was cut off.
- Of two chains that are equally short, the one whose last reference comes from the first name in byte order is shown. Items at one depth are printed in that order too. So the output doesn't depend on which worker was quicker.
- An item counts against the starting point that's nearest to it, or the first of several to reach it. If it's still waiting when a nearer one finds it, it moves to that one's queue. Otherwise it stays, as part of the first one's backlog, whoever else refers to it.
- A worker has one item at a time. Workers are started as they're needed.
- After a failed start, no more are tried for new items until a worker exits. Then the pool may grow again, as far as `--jobs`.
- A built-in worker that exits before it's ready for its first item has failed to start. A worker of the user's has started once the system has run it, so any exit after that can use up a try.
- A second try goes ahead of new items, and counts against its starting point while it waits. It only goes to a running worker after a start has just failed. If that worker exits with code 0, it may have been about to, so the item keeps its try, provided that two workers are left or a new one can be started.
- A reply's `error` counts for more than its `result`, and isn't tried again. Its `next` is followed either way, and may be null or left out. A field of any other name makes it a bad reply, and so does a name that's repeated in an object, even inside the result.
- `--timeout` counts only the time that this program spends waiting for workers. While it's starting one or recording a reply it serves no pipe, so that time isn't held against them, and in a busy run a hung worker is stopped later than the clock would say.
- A worker that writes a line when it owes nothing is stopped. A reply that arrives while a worker is being stopped for taking too long still counts, but that worker gets no more items.
- At the end, a worker has 2 seconds to exit before SIGTERM, and 2 more before SIGKILL. Its exit code is then ignored. The processes that it started end with it.
- A worker's standard error is this program's.
- A Ctrl-C counts as the second if it comes 200 ms or more after any of the three signals. A sooner one is taken for a copy of the first. A further SIGTERM or SIGHUP doesn't end the program any sooner.
- If the reader closes the pipe, the program ends quietly by SIGPIPE, even after another signal. If it was started with SIGPIPE ignored, it exits with 141.
- A journal isn't written to until there's a result to save. So one that has never had a result is empty, and any worker or root may use it. So may one that's cut off before the end of the line that names them.
- A journal's last entry is dropped if it's damaged, just as if it were incomplete. It stays in the file until the next result takes its place.
- `--again` doesn't make an item a starting point, or bring it within the depth limit. A named item that the run doesn't get a result for keeps its saved one, and has to be named again.
- A run never follows a named item's old references, even if the new visit fails or no worker can run.
- A new result is added to the journal, and the one that it replaces stays in the file. So if the new entry is cut off or dropped, the old result counts again.
- A worker of the user's has no root, so its journal may be taken up from any folder.
- A run waits for the disk once, at its end, so only a run that has ended is safe from a power cut. If the disk fails then, that's a failure to save, and the journal goes back to what it held before the run.
- Moving, removing, cutting or adding to the journal during a run is a failure to save.
- Ctrl-C doesn't interrupt taking up a journal, so all that it reaches is still printed. A signal ends the program in the same way whether or not saving has failed.
- For the built-in worker, neither a starting point nor an item for `--again` can be an absolute path, and a link that begins with / starts from the root. A link's query and fragment are ignored, and so is a link that has nothing else.
- A base is read from its page's own place: `v2/` and `v2/start.html` both mean the folder v2, and `..` is the folder above. It doesn't move the root. As in a browser, a `data:` or `javascript:` base counts as the page itself. No `<base>` is a link.
- Errors name a file by the root as it was typed, even once that leads somewhere else. If the run's folder is moved, workers are still started in it. If it's removed, no more can be.
- A file is read as Markdown if its name ends in .md or .markdown, and as HTML for .html or .htm, in either case. Any other file has only a size.
- Documents are read as UTF-8, and Markdown's lines end with LF, CR LF or CR.
- Markdown's links are read leniently. Those in indented code are followed, unless it has a fence or a span of code around them. So are those in HTML and comments, even between backticks, every definition, used or not, and a `](target)` that no `[` opens. HTML's own `href` and `src` are ignored there.
- CommonMark means version 0.31. Its parsers differ over a line such as `2) b` that follows a paragraph in a quote or a list, but isn't inside it. Here that begins a list.
- If front matter leaves a fence or HTML open, the body is read both with it and without it, and a link that either reading finds is followed.
- A `# ` line inside a block of HTML isn't a title, as when it comes straight after `<div>` with no blank line.
- A heading with no text isn't a title, and nor is one with a tab after its `#`. A title keeps any markup that's in it.
- For titles, a comment counts if it opens in a block of HTML. One that opens partway through a paragraph's line can't hide a later heading, since CommonMark shows that.
