// A mail app whose screens take time to fade in and out. Its clock is make-believe, so it runs at
// once.
import lifecycle { Outcome, Step, Tree }

type Stage = created | visible | active

// A step that the app has begun, and when it will end.
type Job { step: Step<Text, Stage>, ends: Duration }

type App {
  screens: Tree<Text, Stage>,
  jobs: List<Job> = [],
  now: Duration = 0ms,
  is_offline: Bool = false,
}

// The loop that every user of the package needs: begin the next steps, and report each as it ends.
fn App.run(edit self, limit: Duration = 1h) {
  deadline = @now + limit
  loop {
    for step in take @screens.next_steps() {
      @jobs.push(Job { ends: @now + duration_of(step), step })
    }

    first = @jobs.find_min_by(job => job.ends) else return
    if @jobs[first].ends > deadline {
      @now = deadline
      return
    }

    @finish(@jobs.remove(first))
  }
}

fn App.finish(edit self, job: Job) {
  step = job.step
  @now = job.ends
  needs_network = step.component == "drafts" and step.direction == :enter
  outcome: Outcome = if needs_network and @is_offline { :failed } else { :completed }
  time = "{@now.ms()} ms".pad_start(9)
  Console.print("{time}  {step.component}: {step.direction} {step.stage} {outcome}")
  for id in @screens.report(step, outcome) { Console.print("{time}  {id} is gone") }
}

fn duration_of(step: Step<Text, Stage>) -> Duration {
  match step.stage {
    :created => 50ms
    :visible => 300ms
    :active => 10ms
  }
}

fn main() {
  var app = App { screens: Tree<Text, Stage>.new(Stage.all) }
  app.screens.attach("window")
  app.screens.attach("inbox", parent: "window", group: "tabs")
  app.screens.attach("drafts", parent: "window", group: "tabs")

  Console.print("Open the inbox. The window goes first.")
  app.screens.set_desired("window", :at(:active))
  app.screens.set_desired("inbox", :at(:active))
  app.run()

  Console.print("Switch to the drafts while offline. They fail, so the inbox comes back.")
  app.is_offline = true
  app.screens.set_desired("drafts", :at(:active))
  app.run()

  Console.print("Go online and retry.")
  app.is_offline = false
  app.screens.retry("drafts")
  app.run()

  Console.print("Minimize the window, and restore it while its tabs are still fading out.")
  app.screens.set_cap("window", :at(:created))
  app.run(limit: 100ms)
  app.screens.remove_cap("window")
  app.run()

  Console.print("Pull the drafts out of the window, and close it.")
  app.screens.move("drafts", none)
  app.screens.detach("window")
  app.run()
}
