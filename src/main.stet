// fairmarks EXERCISE SUBMISSIONS REPORTS [--jobs N]
// fairmarks decide|accept|undo REPORTS STUDENT …
//
// Plays the user for each student's console program, and marks what it does.
import cli { AnyText }
import io
import sockets
import system
import tasks
import unix
import ./decisions { CommandError }
import ./exercise
import ./grading
import ./processes { Kernel }
import ./report
import ./reports_folder
import ./submissions
import ./terminal

// Marks students' console programs by playing the user for each.
// With a command, it settles cases in the last grading that was saved in REPORTS.
data Options {
  exercise: cli.File?,     // the teacher's vocabulary and cases, as JSON
  submissions: cli.File?,  // a folder with a file or a folder for each student
  reports: cli.File?,      // the folder to write the marks and the conversations in
  jobs: Jobs?,             // how many students to grade at once (one for each CPU)
  command: Command?,
}

Options is cli.Cli {
  exercise as "EXERCISE",
  submissions as "SUBMISSIONS",
  reports as "REPORTS",
  jobs as "-j --jobs N",
  command as "COMMAND"
}

type Jobs = Int where 1 <= it

type Command =
  // award some of a case's points
  | decide(reports: cli.File, student: AnyText, case: AnyText, points: Int, reason: AnyText)
  | accept(reports: cli.File, student: AnyText, reason: AnyText)  // award all that's still held
  | undo(reports: cli.File, student: AnyText, case: AnyText)      // let the grader's mark stand

// Something that keeps the whole class from being graded.
data Problem { message: Text }

fn run(options: Options) {
  if options.command is some(command) { return settle(command) }
  match (options.exercise, options.submissions, options.reports) {
    (some(lesson), some(class), some(reports)) => grade(lesson, class, reports.path(), options.jobs)
    else => fail Problem {
      message: "too few arguments for EXERCISE SUBMISSIONS REPORTS (see --help)",
    }
  }
}

fn grade(exercise_file: cli.File, class_folder: cli.File, reports: Path, jobs: Jobs?) {
  lesson = exercise.parse(io.read(exercise_file.path())) catch exercise.Mistake(mistake) {
    fail Problem { message: "{exercise_file}: {mistake.message}" }
  }

  class = class_folder.path()
  if io.is_within(reports, class) or io.is_within(class, "{reports}/students") {
    fail Problem { message: "the reports would be written among the submissions" }
  }

  students = submissions.students_in(class)
  if students.is_empty() {
    fail Problem { message: "{class_folder} has no submissions" }
  }

  // Damage is better found now than after the whole class has been run.
  _ = reports_folder.load_decisions(reports)

  kernel = Kernel.inspect() catch e {
    why = match e {
      io.Error(failure) => "{failure}"
      processes.Unsupported(lack) => lack.why
    }

    fail Problem { message: "can't watch programs on this machine: {why}" }
  }

  io.make_folders("{reports}/students")
  max_tasks = jobs else Process.cpu_count()
  graded = tasks.map(
    students,
    max_tasks: max_tasks,
    student => grading.grade(lesson, kernel, class, student),
  )
  if tasks.is_canceled() { fail terminal.Interrupted {} }
  book = report.write_up(lesson, graded)
  decided = reports_folder.save_grading(reports, book)
  count = decided.set_aside(book).size
  if count > 0 {
    io.print_error(
      "fairmarks: {count.with_noun("decision is", "decisions are")} set aside. See review.txt"
    )
  }

  io.write_stdout(report.summary(book, decided))
}

fn settle(command: Command) {
  folder = match command {
    :decide(reports, ..) | :accept(reports, ..) | :undo(reports, ..) => reports.path()
  }

  standings = reports_folder.change_decisions(folder, (book, edit decided) => match command {
    :decide(_, student, case, points, reason) =>
      decided.decide(book, student.text(), case.text(), points, reason.text())
    :accept(_, student, reason) => decided.accept(book, student.text(), reason.text())
    :undo(_, student, case) => decided.undo(book, student.text(), case.text())
  })

  io.write_stdout(standings)
}

fn report_error(message: Str) -> u8 { io.report(2, "fairmarks: {system.unquoted_line(message)}") }

fn main() -> u8 {
  options = cli.read<Options>("fairmarks") catch e { return cli.report(e) }

  // A signal cancels the work, which then stops its programs and removes their folders.
  (exit_code, received) = sockets.until_signal([:int, :term, :hup], 10s, () => {
    run(options) catch e {
      return match e {
        Problem(problem) => report_error(problem.message)
        CommandError(error) => report_error(error.message)
        io.Error(failure) => report_error(failure.unquoted())
        terminal.Interrupted(_) => report_error("interrupted, so nothing was saved")
      }
    }

    u8(0)
  })

  if received is some(signal) { Signals.exit_with_signal(signal) }
  exit_code
}
