// Expressions that have no branches.
part of reader

type Item =
  | value(Expr)
  | null
  | open_comparison(Expr, List<Link>)  // The `a < b` of `a < b < c`.
  | definition(Definition)
  | assertion_error(message: Expr?)
  | comprehension(Expr)  // It still lacks its first iterable.
  | class_builder
  | class_body(id: Size)

type Stack { items: List<Item> = [] }

// The stack doesn't hold what a step needs.
data Misfit {}

fn Stack.push(edit self, take value: Expr) { @items.push(:value(value)) }

fn Stack.pop_item(edit self) -> Item { @items.pop() else fail Misfit {} }

fn Stack.pop(edit self) -> Expr {
  :value(value) = @pop_item() else fail Misfit {}
  value
}

// Returns the top values, in the order that they were pushed.
fn Stack.pop_many(edit self, count: Int) -> List<Expr> {
  var values = List<Expr>()
  for _ in 0..count { values.push(@pop()) }
  values.reverse()
  values
}

fn operand_count(computation: Computation) -> Int {
  match computation {
    :load(_) | :push_null | :load_build_class | :load_assertion_error => 0
    :attribute(_) | :method(_) | :unary(_) | :list_to_tuple | :walrus(_) | :suspend(_) => 1
    :subscript | :binary(_) | :compare(_) | :compare_and_go_on(_) | :append | :extend | :update => 2
    :add_entry => 3
    :slice(has_step) => if has_step { 3 } else { 2 }
    :call(count, _) => count + 2
    :call_unpacked(has_keywords) => if has_keywords { 4 } else { 3 }
    :build(_, count) | :join(count) => count
    :build_dictionary(count) => 2 * count
    :build_from_keys(count) => count + 1
    :format(_, has_format) => if has_format { 2 } else { 1 }
    :make_function(_, flags) => (flags & 0xf).count_ones()
  }
}

fn Reader.compute(self, edit stack: Stack, computation: Computation) {
  match computation {
    :load(value) => stack.push(value)
    :load_build_class => stack.items.push(:class_builder)
    :load_assertion_error => stack.items.push(:assertion_error(none))
    :push_null => stack.items.push(:null)
    :attribute(name) => stack.push(:attribute(stack.pop(), name))
    :unary(operator) => stack.push(:unary(operator, stack.pop()))
    :walrus(name) => stack.push(:walrus(name, stack.pop()))
    :suspend(:give) => stack.push(:suspend(:give, unless_none(stack.pop())))
    // The compiler awaits a comprehension that has an `await` in it. Its result can't be awaited.
    :suspend(:wait) if stack.items is [.., :value(:comprehension(_, _, _))] => {}
    :suspend(suspension) => stack.push(:suspend(suspension, stack.pop()))
    :method(name) => {
      owner = stack.pop()
      stack.items.push(:null)
      stack.push(:attribute(owner, name))
    }
    :subscript => {
      index = stack.pop()
      stack.push(:subscript(stack.pop(), index))
    }
    :slice(has_step) => {
      // Only a step that's written is on the stack, so one that's None has to stay.
      step: Expr? = if has_step { stack.pop() } else { none }
      stop = unless_none(stack.pop())
      stack.push(:slice(unless_none(stack.pop()), stop, step))
    }
    :binary(operator) => {
      right = stack.pop()
      stack.push(:binary(stack.pop(), operator, right))
    }
    :compare(comparison) => {
      (first, links) = stack.pop_comparison(comparison)
      stack.push(:compare(first, links))
    }
    :compare_and_go_on(comparison) => {
      (first, links) = stack.pop_comparison(comparison)
      stack.items.push(:open_comparison(first, links))
    }
    :call(count, names) => @call(edit stack, count, names)
    :call_unpacked(has_keywords) => @call_unpacked(edit stack, has_keywords)
    :build(container, count) => stack.build(container, count)
    :append => stack.append([stack.pop()])
    :extend => stack.extend()
    :list_to_tuple => stack.push(:display(:tuple, stack.pop_display().1))
    :build_dictionary(count) => stack.build_dictionary(count)
    :build_from_keys(count) => stack.build_from_keys(count)
    :add_entry => stack.add_entry()
    :update => stack.update()
    :format(conversion, has_format) => stack.format(conversion, has_format)
    :join(count) => stack.join(count)
    :make_function(id, flags) => @make_function(edit stack, id, flags)
  }
}

fn unless_none(take value: Expr) -> Expr? {
  if value is :constant(:nothing) { none } else { value }
}

fn Stack.pop_comparison(edit self, comparison: syntax.Comparison) -> (Expr, List<Link>) {
  link = Link { comparison, operand: @pop() }
  match @pop_item() {
    :value(first) => (first, [link])
    :open_comparison(first, links) => (first, links + [link])
    else => fail Misfit {}
  }
}

fn Reader.call(self, edit stack: Stack, count: Size, names: [Text]) {
  // The calls that the compiler adds have no null below them.
  if count == 0 and stack.items is [.., :comprehension(_), :value(_)] {
    return stack.call_comprehension()
  }

  if count == 0 and stack.items is [.., :assertion_error(none), :value(_)] {
    message = stack.pop()
    _ = stack.pop_item()
    return stack.items.push(:assertion_error(message))
  }

  if count == 0 and stack.items is [.., :value(_), :definition(_)] {
    :definition(definition) = stack.pop_item() else fail Misfit {}
    decorators = [stack.pop()] + definition.decorators
    return stack.items.push(:definition(Definition { ..definition, decorators }))
  }

  var keywords = List<Keyword>()
  for nth, value in stack.pop_many(names.size) {
    keywords.push(Keyword { name: names[nth], value })
  }

  positional_count = count - names.size
  if stack.items.last_items(positional_count + 2)
      is [:null, :class_builder, :class_body(_), _, ..] {
    return @build_class(edit stack, stack.pop_many(positional_count - 1), keywords)
  }

  arguments = stack.pop_many(positional_count)
  callee = stack.pop()
  :null = stack.pop_item() else fail Misfit {}
  stack.push(:call(callee, arguments, keywords))
}
