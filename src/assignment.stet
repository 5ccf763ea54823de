// The scales that students were asked to paint.
import unicode
import ./cgats { Document, Problem }
import ./color { Lab }
import ./patches { Patch }

pub data Scale { name: Text, steps: List<Patch> }

pub fn Scale.targets(self) -> List<Lab> {
  claim result.size == @steps.size
  claim every at, step in @steps { result[at] == step.color }

  @steps.map(step => step.color)
}

pub fn find_scale(scales: [Scale], name: Str) -> Int? {
  key = unicode.name_key(name)
  scales.find_where(scale => unicode.name_key(scale.name) == key)
}

// Each row is the next step of the scale that its SCALE label names.
pub fn read_scales(document: Document) -> List<Scale> {
  var scales = List<Scale>()
  for source in document.tables {
    names = patches.labels(source, "SCALE")
    for at, step in patches.read_all(source) {
      name = names[at]
      line = step.row.line
      if name.is_empty() {
        fail Problem { line, message: "the target has no SCALE name" }
      }

      match find_scale(scales, name) {
        none => scales.push(Scale { name, steps: [step] })
        some(known) if known == scales.size - 1 and at > 0 => scales[known].steps.push(step)
        some(known) => {
          first_line = scales[known].steps[0].row.line
          fail Problem {
            line,
            message: "the scale {name} was already given from line {first_line}",
          }
        }
      }
    }
  }

  scales
}
