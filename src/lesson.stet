// Turns an example into its sequence of diagrams. This uses no ports: it passes on the text.
import printf
import ./diagram { Diagram, Sources }
import ./layout
import ./machine { Machine }
import ./program { Program }
import ./scene { Scene }
import ./structures
import ./survey

pub data Settings { width: Int, max_steps: Int }

pub type Ending = finished | faulted | out_of_steps

pub fn present<E>(example: Program, settings: Settings, show: fn(Str) fails E) -> Ending {
  found = survey.survey(example, settings.max_steps)
  shapes = structures.recognize(example.types, found)
  var diagram = Diagram.new(layout.plan(found, shapes, settings.width))
  var machine = Machine.new(example), scene = Scene.new()
  while not machine.is_finished(example) {
    if machine.step_count == settings.max_steps { return :out_of_steps }
    step = machine.step(example)
    update = scene.update(example, machine.memory, step)
    diagram.apply(Sources { example, objects: machine.memory.objects, scene }, update)

    site = example.sites[step.site]
    var page = "Step {step.number}, line {site.line}: {printf.replace_control_chars(site.text)}\n"
    if not update.is_empty() { page.add("\n{diagram.text()}") }
    show("{page}\n")
    if step.fault is not none { return :faulted }
  }

  :finished
}
