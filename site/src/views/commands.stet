// The keyboard's shortcuts, which work wherever the focus is.
import widgets/shortcuts { Command }
import ../play/game { Tool }
import ../play/work { Ending }
import ../rules/cats { Cat }
import ../session

pub type Order = choose(Cat) | pick_up(Tool) | end_trial(Ending) | hint | try_what_if | undo | redo

pub const commands: List<Command<Order>> = Cat.all.map(cat => Command {
  id: Order.choose(cat),
  label: "Choose {cat.label}",
  keys: "{Int(cat) + 1}",
})
  + [
    Command { id: Order.pick_up(:paint), label: "Paint", keys: "p" },
    Command { id: Order.pick_up(:cross), label: "Rule out", keys: "x" },
    Command { id: Order.pick_up(:erase), label: "Erase", keys: "e" },
    Command { id: Order.pick_up(:suppose), label: "Suppose", keys: "s" },
    Command { id: Order.end_trial(:keep), label: Ending.keep.label, keys: "k" },
    Command { id: Order.end_trial(:take_back), label: Ending.take_back.label, keys: "b" },
    Command { id: Order.end_trial(:rule_out), label: Ending.rule_out.label, keys: "n" },
    Command { id: Order.hint, label: "Hint", keys: "h" },
    Command { id: Order.try_what_if, label: "Let me try it", keys: "t" },
    Command { id: Order.undo, label: "Undo", keys: "mod+z" },
    Command { id: Order.redo, label: "Redo", keys: "mod+shift+z" },
  ]

var listener = shortcuts.Listener()

pub fn hear_key(event: KeyEvent) {
  order = @listener.press(event, commands) else return
  match order {
    :choose(cat) => session.choose(cat)
    :pick_up(tool) => session.pick_up(tool)
    :end_trial(ending) => session.end_trial(ending)
    :hint => session.ask_for_hint()
    :try_what_if => try_what_if()
    :undo => session.undo()
    :redo => session.redo()
  }
}

// The focus goes to the box, since that's where the trial is played.
pub fn try_what_if() {
  if session.hint?.what_if() is not none { Window.focus("board") }
  session.try_what_if()
}
