// Turns an example into its sequence of diagrams. This uses no ports: it passes on the text.
import printf
import ./diagram { Diagram }
import ./layout
import ./machine { Machine, Step }
import ./notes
import ./program { Program }
import ./scene { Scene, Update }
import ./sources { Sources }
import ./structures { Structures }
import ./survey
import ./view { View }

pub data Settings {
  width: Int,
  max_steps: Int,
  // Only these steps are shown. They look just as they do in the whole sequence.
  from: Int = 1,
  to: Int? = none,
  draws_every_step: Bool = false,
  is_folded: Bool = false,
}

pub type Ending = finished | faulted(line: Int, reason: Text) | out_of_steps | too_short(steps: Int)

// An example that has been surveyed and laid out, and the picture of it so far.
type Lesson {
  example: read Program,
  shapes: Structures,
  machine: Machine,
  scene: Scene,
  view: View,
  diagram: Diagram,
}

pub fn present<E>(example: Program, settings: Settings, show: fn(Str) fails E) -> Ending {
  var lesson = Lesson.new(example, settings)
  lesson.play(settings, show)
}

fn Lesson.new(example: Program, settings: Settings) -> Lesson {
  from example

  found = survey.survey(example, settings.max_steps, settings.is_folded)
  shapes = structures.recognize(example.types, found)
  Lesson {
    example,
    diagram: Diagram.new(layout.plan(found, shapes, settings.width)),
    shapes,
    machine: Machine.new(example, found.block_types),
    scene: Scene.new(),
    view: found.view,
  }
}

fn Lesson.play<E>(edit self, settings: Settings, show: fn(Str) fails E) -> Ending {
  show(notes.introduction(@example, @shapes))
  while not @machine.is_finished(@example) and @machine.step_count != settings.to {
    if @machine.step_count == settings.max_steps { return :out_of_steps }
    step = @machine.step(@example)
    decoded = @scene.update(@example, @machine.memory, step)
    update = @view.follow(@scene, decoded)
    cards = @view.cards(@scene)
    sources = Sources { example: @example, objects: @machine.memory.objects, cards }
    @diagram.apply(sources, update)
    if step.number >= settings.from {
      // A step that changes nothing can usually do without a picture.
      is_drawn = update.has_changes()
        or step.fault is not none
        or step.number == settings.from
        or settings.draws_every_step
      show(page(sources, edit @diagram, step, update, is_drawn))
    }

    if step.fault is some(fault) {
      return :faulted(@example.sites[step.site].line, notes.fault_text(sources, fault))
    }
  }

  if @machine.step_count < settings.from { :too_short(@machine.step_count) } else { :finished }
}

fn page(
  sources: Sources,
  edit diagram: Diagram,
  step: Step,
  update: Update,
  is_drawn: Bool,
) -> Text {
  site = sources.example.sites[step.site]
  var text = "Step {step.number}, line {site.line}: {printf.replace_control_chars(site.text)}\n"
  var lines = notes.happenings(sources, step, update)
  if not update.has_changes() and lines.is_empty() and step.fault is none {
    lines.push("Nothing changes.")
  }

  if is_drawn {
    text.add("\n{diagram.text(sources)}\n")
    for spot in diagram.flagged.keys().sorted_by(spot => (spot.card, spot.row)) {
      lines.push(notes.flag(sources, spot))
    }
  }

  if step.fault is some(fault) {
    lines.push("The program stops here: {notes.fault_text(sources, fault)}.")
  }

  for line in lines { text.add("  {line}\n") }
  if not lines.is_empty() { text.add("\n") }
  text
}
