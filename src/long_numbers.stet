// The JSON reader gives no range when it refuses a number that's too long for an Int, but the
// refusal of a PositiveMinutes has to. The range and the fields are taken from their types here,
// and the wording from the reader, so a change to any of them needs none in this file.
import format { Shape }
import json { Json }
import ./clock { PositiveMinutes }
import ./day_file { DayFile }

const positive_minutes_fields: List<Text> =
  fields_holding(shape_of<PositiveMinutes>(), shape_of<DayFile>())

pub fn with_range(take error: json.Error) -> json.Error {
  too_long = refusal_of<Int>("{Int.max_value()}0")
  if "{error.reason}" == "{too_long}"
      and positive_minutes_fields.any(field => error.path.ends_with(".{field}")) {
    error.reason = refusal_of<PositiveMinutes>("{Int.max_value()}")
  }

  error
}

fn refusal_of<T: Json + Owned>(number: Str) -> LogLine {
  json.find_read_error<T>(number)?.reason else panic("the number is too large for its type")
}

fn shape_of<T: Json>() -> Shape { format.layout<T, json.Format>.shape(:rules) }

// The names of the fields, at any depth in `whole`, that hold a `wanted` or an optional one.
fn fields_holding(wanted: Shape, whole: Shape) -> List<Text> {
  match whole {
    :list(inner) | :optional(inner) | :map(_, inner, _) | :checked(inner, _) =>
      fields_holding(wanted, inner)
    :record(fields) => fields.flat_map(field => {
      is_wanted =
        field.shape == wanted or (field.shape is :optional(inner) and inner.value == wanted)
      if is_wanted { [field.name] } else { fields_holding(wanted, field.shape) }
    })
    else => []
  }
}
