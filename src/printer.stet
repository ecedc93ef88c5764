// Prints syntax through Python's ast. A long `elif` chain nests more deeply than a port allows, so
// the tree crosses as a flat list, with each node after its fields, in the order that ast has them.
import printf
import ./python { Python, Rejected, Token }
import ./syntax { Alias, Body, Definition, Expr, Keyword, Parameter, Parameters, Statement }

// Prints the module, whose body is the first, and the definitions that it leads to.
pub fn print_module(bodies: [Body]) -> Text {
  var writer = Writer { bodies }
  writer.statements(bodies[0].statements) catch TooDeep(_) {
    fail Rejected { reason: "an expression nests too deeply" }
  }

  writer.list(0)
  writer.node("Module", 2)

  heading = bodies[0].comment.map(line => "{comment_line(line)}\n").join("")
  source = Python.unparse(writer.tokens)
  if source.is_empty() { heading } else { "{heading}\n{source}\n" }
}

// Comments quote the compiled file, which mustn't be able to end one and add code of its own.
fn comment_line(text: Str) -> Text { "# {printf.replace_control_chars(text)}".trim_end() }

type Writer { bodies: [Body], tokens: List<Token> = [] }

fn Writer.node(edit self, class: Str, field_count: Size = 0) {
  @tokens.push(:node(class, field_count))
}

fn Writer.list(edit self, size: Size) { @tokens.push(:list(size)) }

fn Writer.name(edit self, name: Str?) {
  @tokens.push(if name is some(text) { :identifier(text) } else { :absent })
}

fn Writer.optional(edit self, value: read Expr?) {
  if value is some(expr) { @expr(expr) } else { @tokens.push(:absent) }
}

fn Writer.exprs(edit self, values: [Expr]) {
  for value in values { @expr(value) }
  @list(values.size)
}

fn Writer.expr(edit self, value: Expr) {
  max_depth 4096  // Python compiles only 3,000 levels.

  match value {
    :constant(constant) => @tokens.push(:literal(constant))
    :postponed(text) => @tokens.push(:annotation(text))
    :on_new_line(inner) => {
      @expr(inner)
      @tokens.push(:line_break)
    }
    :name(name) => {
      @name(name)
      @node("Name", 1)
    }
    :attribute(owner, name) => {
      @expr(owner)
      @name(name)
      @node("Attribute", 2)
    }
    :subscript(owner, index) => {
      @expr(owner)
      @expr(index)
      @node("Subscript", 2)
    }
    :slice(start, stop, step) => {
      @optional(start)
      @optional(stop)
      @optional(step)
      @node("Slice", 3)
    }
    :unary(operator, operand) => {
      @node(operator.node)
      @expr(operand)
      @node("UnaryOp", 2)
    }
    :binary(left, operator, right) => {
      @expr(left)
      @node(operator.node)
      @expr(right)
      @node("BinOp", 3)
    }
    :logic(operator, operands) => {
      @node(operator.node)
      @exprs(operands)
      @node("BoolOp", 2)
    }
    :conditional(test, then, otherwise) => {
      @expr(test)
      @expr(then)
      @expr(otherwise)
      @node("IfExp", 3)
    }
    :starred(inner) => {
      @expr(inner)
      @node("Starred", 1)
    }
    :display(container, items) => {
      @exprs(items)
      @node(container.node, 1)
    }
    :f_string(parts) => {
      @exprs(parts)
      @node("JoinedStr", 1)
    }
    :walrus(name, inner) => {
      @expr(:name(name))
      @expr(inner)
      @node("NamedExpr", 2)
    }
    :suspend(suspension, inner) => {
      @optional(inner)
      @node(suspension.node, 1)
    }
    :lambda(parameters, body) => {
      @parameters(parameters)
      @expr(body)
      @node("Lambda", 2)
    }
    :call(callee, arguments, keywords) => {
      @expr(callee)
      @exprs(arguments)
      @keywords(keywords)
      @node("Call", 3)
    }
    :compare(first, links) => {
      @expr(first)
      for link in links { @node(link.comparison.node) }
      @list(links.size)
      for link in links { @expr(link.operand) }
      @list(links.size)
      @node("Compare", 3)
    }
    :dictionary(entries) => {
      for entry in entries { @optional(entry.key) }
      @list(entries.size)
      for entry in entries { @expr(entry.value) }
      @list(entries.size)
      @node("Dict", 2)
    }
    :formatted(inner, conversion, format) => {
      @expr(inner)
      @tokens.push(:number(if conversion is some(letter) { Int(letter) } else { -1 }))
      @optional(format)
      @node("FormattedValue", 3)
    }
    :comprehension(kind, elements, clauses) => {
      for element in elements { @expr(element) }
      for clause in clauses {
        @expr(clause.target)
        @expr(clause.source)
        if clause.filter is some(filter) { @expr(filter) }
        @list(if clause.filter is none { 0 } else { 1 })
        @tokens.push(:number(if clause.is_async { 1 } else { 0 }))
        @node("comprehension", 4)
      }

      @list(clauses.size)
      @node(kind.node, elements.size + 1)
    }
  }
}

fn Writer.keywords(edit self, keywords: [Keyword]) {
  for keyword in keywords {
    @name(keyword.name)
    @expr(keyword.value)
    @node("keyword", 2)
  }

  @list(keywords.size)
}

fn Writer.parameter(edit self, parameter: read Parameter?) {
  present = parameter else return @tokens.push(:absent)
  @name(present.name)
  if present.starts_line { @tokens.push(:line_break) }
  @optional(present.annotation)
  @node("arg", 2)
}

fn Writer.parameter_list(edit self, parameters: [Parameter]) {
  for parameter in parameters { @parameter(parameter) }
  @list(parameters.size)
}

fn Writer.parameters(edit self, parameters: Parameters) {
  @parameter_list(parameters.positional[..parameters.positional_only_count])
  @parameter_list(parameters.positional[parameters.positional_only_count..])
  @parameter(parameters.extra_positional)
  @parameter_list(parameters.keyword_only)
  for parameter in parameters.keyword_only { @optional(parameter.default) }
  @list(parameters.keyword_only.size)
  @parameter(parameters.extra_keywords)
  @exprs(parameters.positional.filter_map(parameter => parameter.default))
  @node("arguments", 7)
}

fn Writer.aliases(edit self, aliases: [Alias]) {
  for alias in aliases {
    @name(alias.name)
    @name(alias.bound_as)
    @node("alias", 2)
  }

  @list(aliases.size)
}

fn Writer.statements(edit self, statements: [Statement]) {
  for statement in statements { @statement(statement) }
  @list(statements.size)
}

fn Writer.block(edit self, statements: [Statement]) {
  if statements.is_empty() { @statements([:bare(:pass)]) } else { @statements(statements) }
}

fn Writer.statement(edit self, statement: Statement) {
  match statement {
    :bare(word) => @node(word.node)
    :same_line => @tokens.push(:same_line)
    :define(definition) => @definition(definition)
    :evaluate(value) => {
      @expr(value)
      @node("Expr", 1)
    }
    :assign(targets, value) => {
      @exprs(targets)
      @expr(value)
      @node("Assign", 2)
    }
    :delete(target) => {
      @expr(target)
      @list(1)
      @node("Delete", 1)
    }
    :return_value(value) => {
      @optional(value)
      @node("Return", 1)
    }
    :raise(error, cause) => {
      @optional(error)
      @optional(cause)
      @node("Raise", 2)
    }
    :assertion(test, message) => {
      @expr(test)
      @optional(message)
      @node("Assert", 2)
    }
    :import_modules(aliases) => {
      @aliases(aliases)
      @node("Import", 1)
    }
    :augment(target, operator, value) => {
      @expr(target)
      @node(operator.node)
      @expr(value)
      @node("AugAssign", 3)
    }
    :branch(test, then, otherwise) => {
      @expr(test)
      @block(then)
      @statements(otherwise)
      @node("If", 3)
    }
    :while_loop(test, body, otherwise) => {
      @expr(test)
      @block(body)
      @statements(otherwise)
      @node("While", 3)
    }
    :for_loop(target, source, body, otherwise, is_async) => {
      @expr(target)
      @expr(source)
      @block(body)
      @statements(otherwise)
      @node(if is_async { "AsyncFor" } else { "For" }, 4)
    }
    :try_block(body, handlers, otherwise, final) => {
      @block(body)
      for handler in handlers {
        @optional(handler.caught)
        @name(handler.name)
        @block(handler.body)
        @node("ExceptHandler", 3)
      }

      @list(handlers.size)
      @statements(otherwise)
      @statements(final)
      @node("Try", 4)
    }
    :with_block(items, body, is_async) => {
      for item in items {
        @expr(item.manager)
        @optional(item.target)
        @node("withitem", 2)
      }

      @list(items.size)
      @block(body)
      @node(if is_async { "AsyncWith" } else { "With" }, 2)
    }
    :import_from(module, aliases, level) => {
      @name(module)
      @aliases(aliases)
      @tokens.push(:number(level))
      @node("ImportFrom", 3)
    }
    :annotate(target, annotation, value) => {
      @expr(target)
      @expr(annotation)
      @optional(value)
      @tokens.push(:number(if target is :name(_) { 1 } else { 0 }))  // Whether it's a plain name.
      @node("AnnAssign", 4)
    }
    :declare(scope, names) => {
      for name in names { @name(name) }
      @list(names.size)
      @node(scope.node, 1)
    }
  }
}

fn Writer.definition(edit self, definition: Definition) {
  bodies = @bodies
  body = bodies[definition.id]
  @name(definition.name)
  match definition.form {
    :function(parameters, _, _) => @parameters(parameters)
    :class(bases, keywords) => {
      @exprs(bases)
      @keywords(keywords)
    }
  }

  @block(body.statements)

  // ast has no comments, so they take the place of the first decorators.
  for line in body.comment { @tokens.push(:comment(comment_line(line))) }
  for decorator in definition.decorators { @expr(decorator) }
  @list(body.comment.size + definition.decorators.size)

  match definition.form {
    :class(_, _) => @node("ClassDef", 5)
    :function(_, returns, is_async) => {
      @optional(returns)
      @node(if is_async { "AsyncFunctionDef" } else { "FunctionDef" }, 5)
    }
  }
}
