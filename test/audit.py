"""Runs the program on a module, and checks all that it says, with none of the program's code."""
import ast
import dis
import inspect
import io
import itertools
import re
import struct
import sys
import tokenize
import types
import warnings

from harness import dumped, rebuild

warnings.simplefilter("ignore")
sys.set_int_max_str_digits(0)

VERDICTS = ("VERIFIED: ", "PARTLY RECOVERED: ", "NOT RECOVERED: ")
ROW = re.compile(r" *(\d+)? +(>>)? +(\d+)  (\w+)(?: (\d+))?(?: \((.*)\))?(?:  <-- ([a-z ]+))?")
FIELDS = """code exceptiontable names varnames cellvars freevars name qualname flags argcount
    posonlyargcount kwonlyargcount""".split()

# Only `except*` and `match` compile to these.
UNSUPPORTED = "CHECK_EG_MATCH PREP_RERAISE_STAR GET_LEN MATCH_CLASS MATCH_KEYS MATCH_MAPPING MATCH_SEQUENCE".split()


def children(code):
    return [value for value in code.co_consts if isinstance(value, types.CodeType)]


def family(code):
    return [code, *(member for child in children(code) for member in family(child))]


def kind(code):
    if not code.co_flags & inspect.CO_OPTIMIZED:
        return "module" if code.co_name == "<module>" else "class"
    if code.co_name == "<lambda>":
        return "lambda"
    return "comprehension" if code.co_name.startswith("<") else "function"


def is_defined(code):
    return kind(code) in ("class", "function")


def essence(value):
    """All of a constant, or of a code object apart from its positions and the code inside it."""
    match value:
        case types.CodeType():
            constants = ["code" if isinstance(each, types.CodeType) else essence(each) for each in value.co_consts]
            return [getattr(value, f"co_{field}") for field in FIELDS], constants
        case tuple():
            return "tuple", [essence(item) for item in value]
        case frozenset():
            return "frozenset", sorted(repr(essence(item)) for item in value)
        case float() | complex():
            return type(value).__name__, struct.pack("dd", value.real, value.imag)
    return type(value).__name__, value


def unsupported_offsets(code):
    instructions = [each for each in dis.get_instructions(code) if each.opname != "EXTENDED_ARG"]
    offsets = set()
    for at, each in enumerate(instructions):
        around = " ".join(f"{near.opname} {near.arg}" for near in instructions[max(at - 1, 0) : at + 3])
        match each.opname:
            case "COPY":  # `a[b] += c` and `a < b < c` copy the second item of the stack, and a handler the third.
                idioms = r"COPY 2 COPY 2 BINARY_SUBSCR|^SWAP 2 COPY 2 (COMPARE|IS|CONTAINS)_OP \d \w+_IF_FALSE|^\w+ \w+ COPY 3 POP_EXCEPT"
                is_unsupported = each.arg > 1 and not re.search(idioms, around)
            case "SWAP":
                is_unsupported = each.arg > 3
            case name:
                is_unsupported = name in UNSUPPORTED
        if is_unsupported:
            offsets.add(each.offset)
    return offsets


def check_listing(code, entry):
    assert entry[0] == f"NOT RECOVERED: {kind(code)} {code.co_qualname}, from line {code.co_firstlineno}"
    rows = [row for row in map(ROW.fullmatch, entry) if row]
    instructions = list(dis.get_instructions(code))
    assert len(rows) == len(instructions), f"{entry[0]}: rows are missing"

    unsupported = unsupported_offsets(code)
    targets = dis.findlabels(code.co_code)
    for row, each in zip(rows, instructions):
        numbers = [None if digits is None else int(digits) for digits in row.group(1, 3, 5)]
        assert numbers == [each.positions.lineno, each.offset, each.arg], (entry[0], row[0])
        assert (row[4], bool(row[2])) == (each.opname, each.offset in targets), (entry[0], row[0])
        assert (row[7] == "unsupported") == (each.offset in unsupported), (entry[0], row[0])
        if each.opcode not in dis.hasconst:
            assert (row[6] or "") == each.argrepr, (entry[0], row[0])
        elif isinstance(constant := code.co_consts[each.arg], types.CodeType):
            assert row[6] == f"<code {constant.co_qualname}>", (entry[0], row[0])
        elif isinstance(constant, frozenset):  # Its items may come in any order.
            assert sorted(row[6]) == sorted(repr(constant)), (entry[0], row[0])
        else:
            assert row[6] == repr(constant), (entry[0], row[0])

    handlers = dis.Bytecode(code).exception_entries
    assert [line for line in entry if line.startswith("An exception")] == [
        f"An exception from offset {each.start} up to {each.end} is handled at {each.target}." for each in handlers
    ], entry[0]


def check_stub(code, body):
    """A stub only declares names before it raises. Whatever else it keeps only binds names, and it ends by raising too."""
    message = f"{code.co_qualname} wasn't recovered"
    statements = [ast.unparse(statement) for statement in body]
    if code.co_flags & inspect.CO_ASYNC_GENERATOR:
        assert statements.pop() == "yield"
    last = statements.pop()
    assert last.replace("__import__('builtins').", "", 1) == f"raise NotImplementedError({message!r})"

    kept = list(itertools.dropwhile(re.compile("(global|nonlocal|from __future__) ").match, statements))
    assert not kept or kept.pop(0) == f"if ['stub']:\n    {last}"
    for statement in kept:
        assert re.match(r"@|(import|from|def|async def|class) |(\w+ = )+None$", statement)


def check_stubs_escape(node, is_guarded=False):
    """No stub may run on import inside a `try` or a `with`."""
    if isinstance(node, ast.Raise):
        assert not (is_guarded and "wasn't recovered" in ast.unparse(node)), ast.unparse(node)
    elif not isinstance(node, (ast.FunctionDef, ast.AsyncFunctionDef, ast.expr)):
        for child in ast.iter_child_nodes(node):
            check_stubs_escape(child, is_guarded or isinstance(node, (ast.Try, ast.With)))


class Output:
    def __init__(self, printed):
        self.verdicts = []  # Each code object, and what's said of it.
        self.tree = ast.parse(printed)
        self.definitions = {
            min(part.lineno for part in [node, *node.decorator_list]): node
            for node in ast.walk(self.tree)
            if hasattr(node, "decorator_list")
        }
        self.comments = {
            token.start[0]: token.string[2:]
            for token in tokenize.tokenize(io.BytesIO(printed).readline)
            if token.type == tokenize.COMMENT
        }

    def take_entries(self, line):
        """Removes the run of comments that starts at a line, and returns it split at each label."""
        entries = []
        while line in self.comments:
            if self.comments[line].startswith(VERDICTS):
                entries.append([])
            entries[-1].append(self.comments.pop(line))
            line += 1
        return entries

    def check(self, code, twin, is_in_stub=False):
        """Checks the comments above `twin` against `code`, and says whether it's verified."""
        if kind(code) == "module":
            node, line = self.tree, 4
        else:
            node, line = self.definitions[twin.co_firstlineno], twin.co_firstlineno
            while line - 1 in self.comments:
                line -= 1

        own, *others = self.take_entries(line)
        title = f"{kind(code)} {code.co_qualname}"
        verdict = own[0].partition(":")[0]
        is_stub = verdict == "NOT RECOVERED"
        self.verdicts.append((code, verdict))
        assert any(text.startswith("Any decorators") for text in own) == is_in_stub, title

        pairs = zip(filter(is_defined, children(code)), filter(is_defined, children(twin)), strict=True)
        is_whole = all([self.check(child, other, is_stub) for child, other in pairs])
        inline = [member for child in children(code) if not is_defined(child) for member in family(child)]
        if is_stub:
            check_listing(code, own)
            check_stub(code, node.body)
            for member, entry in zip(inline, others, strict=True):
                check_listing(member, entry)
                self.verdicts.append((member, verdict))
            return False

        assert not others and essence(code) == essence(twin), f"{title} differs"
        other_inline = [member for child in children(twin) if not is_defined(child) for member in family(child)]
        assert list(map(essence, inline)) == list(map(essence, other_inline)), f"{title} differs inside"
        if is_whole:
            assert own[0] == f"VERIFIED: {title}", own[0]
        else:
            assert kind(code) != "function", f"{title} holds listed code"
            assert own[0] == f"PARTLY RECOVERED: {title}. Its own statements match, but something inside it is listed."
        return is_whole


def audit(source, name="lost.py", optimize=0):
    """Returns the labeled code objects, each with its verdict."""
    module = compile(source, name, "exec", dont_inherit=True, optimize=optimize)
    run = rebuild(dumped(module))

    try:
        assert run.returncode in (0, 1), run.stderr
        output = Output(run.stdout)
        is_verified = output.check(module, compile(run.stdout, "rebuilt.py", "exec", dont_inherit=True))
        check_stubs_escape(output.tree)
        assert run.returncode == (0 if is_verified else 1)

        functions = [verdict for code, verdict in output.verdicts if kind(code) == "function"]
        others = [verdict for code, verdict in output.verdicts if kind(code) != "function"]
        summary = (
            f"Functions: {functions.count('VERIFIED')} verified, {functions.count('NOT RECOVERED')} not recovered."
            f" Other code objects not recovered: {others.count('NOT RECOVERED')}."
        )
        assert output.comments == {1: "Rebuilt from a compiled Python 3.11 file.", 2: summary, 3: ""}
        assert run.stderr.decode() == f"rebuild: {summary}\n", run.stderr
    except Exception as error:
        error.add_note(f"That was in the output for {name}.")
        raise
    return output.verdicts
