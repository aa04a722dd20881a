// A run and its journal keep to one folder, however the path to it is spelled or switched.
import file_details
import io
import tasks
import server/scenarios { main_host, read_file, run_command, start_command, write_file }
import ../main
import ./helpers { Jobs, Tenths, check_journal_is_refused, with_documents, with_worker }

test "a root is the same however it's spelled, until a link leads somewhere else" with scenarios {
  with_documents(() => {
    main_host().run_function(() => file_details.make_symlink("docs", "link"))
    expect run_command("crawl --journal run.log --root link README.md").exit_code == 1
    root = each("docs", "./docs/", "docs/guide/..", "/here/docs")
    again = run_command("crawl --journal run.log --root {root} README.md")
    expect again.stdout == run_command("crawl --root {root} README.md").stdout
    expect again.stderr.ends_with(", 4 from the journal\n")

    main_host().run_function(() => {
      io.remove("link")
      file_details.make_symlink("docs/guide", "link")
    })

    why = "it was written for the built-in worker, with the root /here/docs"
    check_journal_is_refused(each("--root link README.md", "--worker /here/docs README.md"), why)
  })
}

// A way to make the root lead somewhere else, or nowhere.
type Switch = link_changed | link_removed | folder_moved | folder_replaced

fn Switch.apply(self) {
  match self {
    :link_changed | :link_removed => io.remove("current")
    :folder_moved | :folder_replaced => io.rename("v1", "moved")
  }

  if self is :link_changed { file_details.make_symlink("v2", "current") }
  if self is :folder_replaced { io.rename("v2", "v1") }
}

table Spelling | text: Str {
  link         | "current"
  below        | "./current/docs/"
  absolute     | "/here/current/docs"
}

// A worker takes a second to start, so the switch can come before or after any of them.
fn slow_main() -> u8 {
  _ = tasks.sleep(1s)
  main.main()
}

test "whenever its root is switched, a run is just like one in which it isn't" (
  switch: Switch,
  root: Spelling,
  tenths: Tenths,
  jobs: Jobs,
  has_journal: Bool,
) with scenarios {
  with_worker(
    () => slow_main(),
    () => {
      for folder in ["v1", "v1/docs", "v2", "v2/docs"] {
        write_file("{folder}/index.md", "# {folder}\n[a](a.md) [b](b.md) [c](c.md) [gone](gone.md)")
        for page in ["a", "b", "c"] { write_file("{folder}/{page}.md", "# {folder}") }
      }

      main_host().run_function(() => file_details.make_symlink("v1", "current"))
      command = "crawl --root {root.text} --jobs {jobs} index.md"
      steady_run = run_command("{command} {if has_journal { "--journal steady.log" } else { "" }}")
      expect steady_run.stdout.contains("{root.text.trim_suffix("/")}/gone.md: no such file")

      process = start_command("{command} {if has_journal { "--journal run.log" } else { "" }}")
      scenarios.wait((tenths + 1) * 100ms)
      main_host().run_function(() => switch.apply())
      expect process.wait_for_exit(1m) == steady_run.exit_code
      expect process.stdout() == steady_run.stdout

      // A worker that's starting as the folder itself is moved says so, and is replaced.
      missed = "ripple worker: the folder that the run began with can't be opened\n"
      is_moved = switch is :folder_moved | :folder_replaced
      expect process.stderr().trim_prefix(if is_moved { missed } else { "" }) == steady_run.stderr
      expect read_file("run.log")?.lines().sorted() == read_file("steady.log")?.lines().sorted()
    },
  )
}
