// Turns an example into its sequence of diagrams. This uses no ports: it passes on the text.
import printf
import ./diagram { Diagram }
import ./layout
import ./machine { Machine, Step }
import ./notes
import ./program { Program }
import ./scene { Scene, Update }
import ./sheet { Sheet }
import ./sources { Sources }
import ./structures
import ./survey

pub data Settings {
  width: Int,
  max_steps: Int,
  // Only these steps are shown. They look just as they do in the whole sequence.
  from: Int = 1,
  to: Int? = none,
  draws_every_step: Bool = false,
  is_folded: Bool = false,
}

pub type Ending = finished | faulted(line: Int, reason: Text) | out_of_steps | too_short(steps: Int)

pub fn present<E>(example: Program, settings: Settings, show: fn(Str) fails E) -> Ending {
  found = survey.survey(example, settings.max_steps, settings.is_folded)
  shapes = structures.recognize(example.types, found)
  var diagram = Diagram.new(layout.plan(found, shapes, settings.width))
  var machine = Machine.new(example, found.block_types), scene = Scene.new()
  var sheet = Sheet.new(found.rooms)
  show(notes.introduction(example, shapes))
  while not machine.is_finished(example) and machine.step_count != settings.to {
    if machine.step_count == settings.max_steps { return :out_of_steps }
    step = machine.step(example)
    update = scene.update(example, machine.memory, step)
    folded = if settings.is_folded { sheet.update(scene, update) } else { none }
    cards = if settings.is_folded { sheet.cards } else { scene.cards }
    sources = Sources { example, objects: machine.memory.objects, cards }
    diagram.apply(sources, folded else update)
    if step.number >= settings.from {
      // A step that changes nothing can usually do without a picture.
      is_drawn = not update.is_empty()
        or step.fault is not none
        or step.number == settings.from
        or settings.draws_every_step
      show(page(sources, edit diagram, step, update, is_drawn))
    }

    if step.fault is some(fault) {
      return :faulted(example.sites[step.site].line, notes.fault_text(sources, fault))
    }
  }

  if machine.step_count < settings.from { :too_short(machine.step_count) } else { :finished }
}

fn page(
  sources: Sources,
  edit diagram: Diagram,
  step: Step,
  update: Update,
  is_drawn: Bool,
) -> Text {
  site = sources.example.sites[step.site]
  var text = "Step {step.number}, line {site.line}: {printf.replace_control_chars(site.text)}\n"
  var lines = notes.happenings(sources, step, update)
  if update.is_empty() and lines.is_empty() and step.fault is none {
    lines.push("Nothing changes.")
  }

  if is_drawn {
    text.add("\n{diagram.text(sources)}\n")
    for spot in diagram.flagged.keys().sorted_by(spot => (spot.card, spot.row)) {
      lines.push(notes.flag(sources, spot))
    }
  }

  if step.fault is some(fault) {
    lines.push("The program stops here: {notes.fault_text(sources, fault)}.")
  }

  for line in lines { text.add("  {line}\n") }
  if not lines.is_empty() { text.add("\n") }
  text
}
