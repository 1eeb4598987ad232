// The keyboard's shortcuts. This one list feeds both the keys and the help.
import widgets/shortcuts { Command }
import ./dialogs
import ./document
import ./painter { Brush }
import ./rules/project { Project }

pub type Order = choose(Brush) | toggle_splitting | undo | redo | help

var listener = shortcuts.Listener()

pub live all = commands_for(document.plan.projects)

fn commands_for(projects: [Project]) -> List<Command<Order>> {
  numbered = List.filled_by(min(projects.size, 9), at => {
    project = projects[at]
    Command {
      id: Order.choose(:project(project.id)),
      label: "Paint {project.name}",
      keys: "{at + 1}",
    }
  })

  others: List<Command<Order>> = [
    Command { id: Order.choose(:time_off), label: "Mark time off", keys: "t" },
    Command { id: Order.choose(:eraser), label: "Erase", keys: "e" },
    Command { id: Order.choose(:inspect), label: "Inspect without painting", keys: "i" },
    Command { id: Order.toggle_splitting, label: "Split cells, or stop", keys: "s" },
    Command { id: Order.undo, label: "Undo", keys: "mod+z" },
    Command { id: Order.redo, label: "Redo", keys: "mod+shift+z" },
    Command { id: Order.help, label: "How it works", keys: "?" },
  ]
  numbered + others
}

pub fn press(event: KeyEvent) {
  order = @listener.press(event, @all) else return
  match order {
    :choose(brush) => painter.choose(brush)
    :toggle_splitting => painter.toggle_splitting()
    // Partway through a stroke, that stroke is the latest thing to take back.
    :undo => if painter.is_stroking { painter.cancel_stroke() } else { document.undo_change() }
    :redo => document.redo_change()
    :help => dialogs.open(:help)
  }
}
