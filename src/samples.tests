// Configurations for the other tests.
import ./config { Action, Change, Config }

const mast_bytes: [u8] = embed "../examples/mast.cfg"
pub const mast = mast_bytes.utf8_lossy()

pub fn mast_named(hostname: Str) -> Text { mast.replace("mast-3", hostname) }

pub const renamed = mast_named("mast-4")

// The example with 40 more values, k01 to k40.
pub const big = mast.replace("radio \{", "{forty_values()}radio \{")

fn forty_values() -> Text {
  List.filled_by(40, i => "k{(i + 1).zero_pad(2)} = {i + 1}\n").join("")
}

// There are few names and values, so that steps often meet. Some look like a listing's own syntax.
pub type Name = a | end | unit

pub table Value | text: Str {
  plain         | "x"
  number        | "1 = 2"
  bracket       | "]"
  brace         | "\{"
}

pub type Kind = section | value(Value) | list(List<Value>)
pub type Names = List<Name> where 1 <= it.size <= 3
pub data Step { names: Names, kind: Kind }

// Puts each step's item in place, deleting whatever is in its way.
pub fn after_steps(take settings: Config, steps: [Step]) -> Config {
  for step in steps {
    names: List<Text> = step.names.map(name => copy name.name)
    for depth in 1..names.size { force(edit settings, names[..depth], :make_section) }

    settings.apply(Change { address: names, action: :delete }) catch :missing {}
    match step.kind {
      :section => force(edit settings, names, :make_section)
      :value(value) => force(edit settings, names, :set(value.text))
      :list(entries) => {
        force(edit settings, names, :make_list)
        for entry in entries { force(edit settings, names, :append(entry.text)) }
      }
    }
  }

  settings
}

fn force(edit settings: Config, names: [Text], action: Action) {
  change = Change { address: copy names, action }
  settings.apply(change) catch :wrong_kind {
    settings.apply(Change { ..change, action: :delete })
    settings.apply(change)
  }
}
