// Functions, lambdas and classes. Their defaults, annotations, bases and decorators are worked out
// by the code around them, so they're read there.
part of reader

// What can be told about a definition from its own code object.
pub fn bare_definition(codes: [Code], id: Size) -> Definition {
  code = codes[id]
  form: Form = match code.kind() {
    :class => :class([], [])
    else => :function(bare_parameters(code), none, is_async(code))
  }

  Definition { id, name: code.name, form }
}

fn is_async(code: Code) -> Bool { code.has(:coroutine) or code.has(:async_generator) }

// marshal has checked that there's a local name for each parameter.
fn bare_parameters(code: Code) -> Parameters {
  named = code.local_names.map(name => Parameter { name })
  count = code.positional_count + code.keyword_only_count
  has_extra = code.has(:extra_positional)
  Parameters {
    positional: named[..code.positional_count],
    positional_only_count: code.positional_only_count,
    keyword_only: named[code.positional_count..count],
    extra_positional: if has_extra { named[count] } else { none },
    extra_keywords: if code.has(:extra_keywords) {
      named[if has_extra { count + 1 } else { count }]
    } else {
      none
    },
  }
}

fn Reader.make_function(self, edit stack: Stack, id: Size, flags: Size) {
  code = @codes[id]
  if (flags & 8) != 0 { _ = stack.pop() }  // The compiler works out the closure again.
  annotations = if (flags & 4) != 0 { @annotations(stack.pop()) } else { Map<Text, Expr>() }
  var parameters = bare_parameters(code)
  if (flags & 2) != 0 {
    set_keyword_defaults(edit parameters.keyword_only, stack.pop_entries())
  }

  if (flags & 1) != 0 { set_defaults(edit parameters.positional, stack.pop()) }
  annotate(edit parameters, annotations)

  match code.kind() {
    :lambda => stack.push(:lambda(parameters, @inline_bodies.get(id) else fail Misfit {}))
    :comprehension => stack.items.push(:comprehension(@inline_bodies.get(id) else fail Misfit {}))
    :class => stack.items.push(:class_body(id))
    :function => {
      form = Form.function(parameters, annotations.get("return"), is_async(code))
      stack.items.push(:definition(Definition { id, name: code.name, form }))
    }
    :module => fail Misfit {}
  }
}

fn set_defaults(edit parameters: [Parameter], packed: Expr) {
  defaults = tuple_items(packed) else fail Misfit {}
  first = Size.of(parameters.size - defaults.size) else fail Misfit {}
  for nth, default in defaults {
    edit parameter = parameters[first + nth]
    parameter.starts_line = default is :on_new_line(_)
    parameter.default = on_any_line(default)
  }
}

fn set_keyword_defaults(edit parameters: [Parameter], entries: [Entry]) {
  for entry in entries {
    name = keyword(entry).name else fail Misfit {}
    edit parameter = parameters.first_where(each => each.name == name) else fail Misfit {}
    parameter.default = entry.value
  }
}

// Names and their annotations alternate in a tuple. The names count as being on the line of the
// `def`, so in a folded tuple, each annotation below that line seems to start two lines.
fn Reader.annotations(self, packed: Expr) -> Map<Text, Expr> {
  items = tuple_items(packed) else fail Misfit {}
  first_below = items.size / 2 - items.count(item => item is :on_new_line(_)).ceil_div(2)
  var annotations = Map<Text, Expr>()
  for pair in items.map(on_any_line).chunks(2) {
    [:constant(key), value] = pair else fail Misfit {}
    annotation = annotated.as_written(@code(), value)
    starts_line = annotations.size == first_below
    annotations[key.text() else fail Misfit {}] = if starts_line {
      :on_new_line(annotation)
    } else {
      annotation
    }
  }

  annotations
}

fn on_any_line(value: Expr) -> Expr {
  if value is :on_new_line(inner) { inner } else { value }
}

fn annotate(edit parameters: Parameters, annotations: Map<Text, Expr>) {
  for edit each in parameters.positional { each.annotation = annotations.get(each.name) }
  for edit each in parameters.keyword_only { each.annotation = annotations.get(each.name) }
  if edit parameters.extra_positional is some(extra) {
    extra.annotation = annotations.get(extra.name)
  }

  if edit parameters.extra_keywords is some(extra) {
    extra.annotation = annotations.get(extra.name)
  }
}

// A class statement calls a builtin with the body, the name, and then the bases and keywords.
// The body is still on the stack.
fn Reader.build_class(self, edit stack: Stack, arguments: [Expr], take keywords: List<Keyword>) {
  [.., :null, :class_builder, :class_body(id)] = copy stack.items.last_items(3) else fail Misfit {}
  bases = arguments.slice(1, arguments.size) else fail Misfit {}
  stack.items.truncate(stack.items.size - 3)
  stack.items.push(:definition(Definition {
    id,
    name: @codes[id].name,
    form: :class(bases, keywords),
  }))
}

fn Reader.lambda_body(edit self) -> Expr {
  run = @run(0)
  if run.stack.items is [:value(body)] and @op(run.end) is some(:return_value) { return body }
  fail @stuck(run.end)
}
