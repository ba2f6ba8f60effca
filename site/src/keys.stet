// The keyboard's commands.
import widgets/shortcuts { Command, Keys }
import ./desk
import ./review { Reason }

pub type Action = accept | reject(Reason) | reopen | next | previous | undo | redo

pub fn key_for(reason: Reason) -> Keys { "{Int(reason) + 1}" }

pub fn anywhere() -> List<Command<Action>> {
  [
    Command { id: :undo, label: "Undo", keys: "mod+z" },
    Command { id: :redo, label: "Redo", keys: "mod+shift+z" },
  ]
}

pub fn in_review() -> List<Command<Action>> {
  var commands: List<Command<Action>> = [
    Command { id: :next, label: "Next peak", keys: "j" },
    Command { id: :previous, label: "Previous peak", keys: "k" },
    Command { id: :accept, label: "Accept", keys: "a" },
    Command { id: :reopen, label: "Reopen", keys: "r" },
  ]

  for reason in Reason.all {
    commands.push(Command {
      id: :reject(reason),
      label: "Reject: {reason.label}",
      keys: key_for(reason),
    })
  }

  commands + anywhere()
}

// A key that's held down may move through the queue, but mustn't decide it.
pub fn run(action: Action, is_repeat: Bool) {
  peak = desk.selected?.peak else return
  match action {
    :next => desk.move_by(1)
    :previous => desk.move_by(-1)
    _ if is_repeat => {}
    :accept => if desk.can_accept(peak) { desk.accept(peak) }
    :reject(reason) => desk.reject_as(peak, reason)
    :reopen => desk.reopen(peak)
    :undo => desk.undo()
    :redo => desk.redo()
  }
}
