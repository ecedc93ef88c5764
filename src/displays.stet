// Tuples, lists, sets, dictionaries and f-strings, and the calls that unpack their arguments.
part of reader

// With more than this, counting a keyword as two, the compiler packs a call's arguments.
const max_plain_arguments = 30

// When a class's bases are packed, its body comes first among them. That stays on the stack.
fn Stack.build(edit self, container: Container, count: Size) {
  is_class = @items.last_items(count) is [:class_body(_), _, ..]
  @push(:display(container, @pop_many(if is_class { count - 1 } else { count })))
}

fn Stack.pop_display(edit self) -> (Container, List<Expr>) {
  :display(container, items) = @pop() else fail Misfit {}
  (container, items)
}

fn Stack.pop_entries(edit self) -> List<Entry> {
  :dictionary(entries) = @pop() else fail Misfit {}
  entries
}

fn Stack.append(edit self, take added: List<Expr>) {
  (container, items) = @pop_display()
  @push(:display(container, items + added))
}

// The compiler builds a display of three or more constants by extending an empty one.
fn Stack.extend(edit self) {
  source = @pop()
  is_empty = @items.last() is some(:value(:display(_, [])))
  match source {
    :constant(:tuple(items) | :frozen_set(items)) if is_empty and items.size > 2 =>
      @append(literals(items))
    else => @append([:starred(source)])
  }
}

fn literals(constants: [Constant]) -> List<Expr> { constants.map(each => Expr.constant(each)) }

// The compiler folds a tuple of constants into one constant.
fn tuple_items(value: Expr) -> List<Expr>? {
  match value {
    :display(:tuple, items) => items
    :constant(:tuple(items)) => literals(items)
    else => none
  }
}

fn Stack.build_dictionary(edit self, count: Size) {
  var entries = List<Entry>()
  for _ in 0..count { entries.push(@pop_entry()) }
  entries.reverse()
  @push(:dictionary(entries))
}

fn Stack.pop_entry(edit self) -> Entry {
  value = @pop()
  Entry { key: @pop(), value }
}

fn Stack.build_from_keys(edit self, count: Size) {
  keys = tuple_items(@pop()) else fail Misfit {}
  if keys.size != count { fail Misfit {} }
  var entries = List<Entry>()
  for nth, value in @pop_many(count) { entries.push(Entry { key: keys[nth], value }) }
  @push(:dictionary(entries))
}

fn Stack.add_entry(edit self) {
  entry = @pop_entry()
  @push(:dictionary(@pop_entries() + [entry]))
}

// The entries that follow a `**`, or that are too many to build at once, come as a dictionary.
fn Stack.update(edit self) {
  source = @pop()
  var entries = @pop_entries()
  if source is :dictionary(more)
      and not entries.is_empty()
      and not more.is_empty()
      and more.all(entry => entry.key is not none) {
    entries.extend(more)
  } else {
    entries.push(Entry { key: none, value: source })
  }

  @push(:dictionary(entries))
}

fn Reader.call_unpacked(self, edit stack: Stack, has_keywords: Bool) {
  entries: List<Entry> = if has_keywords { stack.pop_entries() } else { [] }
  packed = stack.pop()
  var arguments = tuple_items(packed) else [:starred(packed)]
  if stack.items is [.., :class_body(_)] {
    return @build_class(edit stack, arguments, entries.map(keyword))
  }

  // Written out, these would make a plain call.
  is_plain = arguments.size + 2 * entries.size <= max_plain_arguments
    and not arguments.any(argument => argument is :starred(_))
    and entries.all(entry => keyword(entry).name is not none)
  if is_plain { arguments = [:starred(packed)] }

  callee = stack.pop()
  :null = stack.pop_item() else fail Misfit {}
  stack.push(:call(callee, arguments, entries.map(keyword)))
}

fn keyword(entry: Entry) -> Keyword {
  if entry.key is none { return Keyword { name: none, value: entry.value } }
  if entry.key is some(:constant(key)) and key.text() is some(name) {
    return Keyword { name, value: entry.value }
  }

  Keyword { name: none, value: :dictionary([entry]) }
}

fn Stack.format(edit self, conversion: u8?, has_format: Bool) {
  format: Expr? = if has_format { :f_string(f_string_parts(@pop())) } else { none }
  @push(:f_string([:formatted(@pop(), conversion, format)]))
}

fn Stack.join(edit self, count: Size) {
  var parts = List<Expr>()
  for piece in @pop_many(count) { parts.append(f_string_parts(piece)) }
  @push(:f_string(parts))
}

fn f_string_parts(piece: Expr) -> List<Expr> {
  match piece {
    :f_string(parts) => parts
    :constant(:string(_)) => [piece]
    else => fail Misfit {}
  }
}

// The compiler turns `'a%-5s' % (b,)` into `f'a{b!s:5}'`. This turns a lone one back, if it can.
fn Stack.use_percent(edit self) {
  [:value(:f_string(parts))] = copy @items else return
  var template = List<u8>(), values = List<Expr>()
  for part in parts {
    match part {
      :constant(:string(text)) => template.extend(text.replace("%", "%%"))
      :formatted(value, some(letter), none) => {
        template.extend(['%', letter])
        values.push(value)
      }
      :formatted(value, some(letter), some(:f_string([:constant(:string(width))]))) => {
        template.extend(concat(["%-", width, [letter]]).replace("->", ""))
        values.push(value)
      }
      else => return
    }
  }

  @items = [:value(:binary(:constant(:string(template)), :remainder, :display(:tuple, values)))]
}
