const alpha = Satellite(0)
const beta = Satellite(1)
const gamma = Satellite(2)
const nominal = Mode(0)
const safe = Mode(1)

// Each scope's statement has its position as its source.
fn setting_of(scopes: [Scope]) -> Setting<Bool> {
  var setting = Setting<Bool>.empty()
  for at, scope in scopes {
    setting.state(scope, Frozen.of(Stated { content: true, source: Source(at) }))
  }

  setting
}

const layered = [
  Scope { satellite: none, mode: none },
  Scope { satellite: none, mode: safe },
  Scope { satellite: beta, mode: none },
  Scope { satellite: gamma, mode: nominal },
]

fn source_for(satellite: Satellite, mode: Mode) -> Int? {
  setting = setting_of(layered) catch _ { panic("the scopes differ") }
  Int(try setting.resolve(satellite, mode)?.source)
}

test source_for {
  alpha, nominal => 0
  alpha, safe    => 1
  beta, nominal  => 2
  beta, safe     => 2
  gamma, nominal => 3
  gamma, safe    => 1
}

test "two statements for one scope conflict" {
  expect setting_of([layered[0], layered[2], layered[2]]) fails Conflict { earlier: Source(1) }
}

test "satellites stay together unless different statements apply to them" {
  var groups: List<List<Satellite>> = [[alpha, beta, gamma]]
  setting_of(layered).split(edit groups, [safe])
  expect groups == [[alpha, gamma], [beta]]
}

test "satellites that differ in just one of the modes are split" {
  var groups: List<List<Satellite>> = [[alpha, beta, gamma]]
  setting_of(layered).split(edit groups, [safe, nominal])
  expect groups == [[alpha], [beta], [gamma]]
}
