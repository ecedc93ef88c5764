"""The Python side of python.stet. Nothing here runs the code that it's given."""
import ast
import bisect
import builtins
import contextlib
import dis
import marshal
import math
import re
import resource
import signal
import struct
import sys
import threading
import types
import warnings

from stet import Code, Constant, Instruction, Position, Rejected, Token

if sys.implementation.name != "cpython" or sys.version_info[:2] != (3, 11):
    raise RuntimeError("this program has to be built with CPython 3.11")

# Old source often draws warnings, which say nothing about whether it was rebuilt correctly.
warnings.simplefilter("ignore")

# dis writes every number in decimal, however long it is.
sys.set_int_max_str_digits(0)

# ast.unparse takes three frames for each level of a tree, and Python compiles 3,000 levels.
sys.setrecursionlimit(10_000)

# The compiler allows three levels for each frame that's left below the recursion limit. That's 1,000
# by default, and `python3 -c 'import lost'` has used eight of them by the time it calls the compiler.
FRAMES_LEFT_ON_IMPORT = 1000 - 8

# By default, Python refuses a decimal literal of more than 4,300 digits.
MAX_DECIMAL_BITS = 14_000

# ast.unparse escapes this character wherever the source has it, so it can mark our own additions.
MARK = "\0"
LINE_BREAK = MARK + "|"
SAME_LINE = MARK + ";"

# Stet doesn't accept a result that nests much deeper than this.
MAX_CONSTANT_DEPTH = 100

# A local variable, a cell, a parameter that's a cell, and a free variable.
VARIABLE_KINDS = {0x20, 0x40, 0x60, 0x80}

# The limits belong to the whole process, so work that changes or needs them takes turns.
LIMITS_LOCK = threading.Lock()


def rejected(error):
    message = f"{type(error).__name__}: {error}"
    return Rejected(message.encode("utf-8", "backslashreplace").decode())


@contextlib.contextmanager
def limits(file_size):
    """marshal believes the sizes that it reads, and lets parts be shared, so a few bytes can stand for any amount."""
    memory = 2**30 + 1000 * file_size
    with LIMITS_LOCK:
        soft, hard = resource.getrlimit(resource.RLIMIT_DATA)
        resource.setrlimit(resource.RLIMIT_DATA, (memory if soft == resource.RLIM_INFINITY else min(soft, memory), hard))

        # Nothing can interrupt marshal, so running out of time ends this process.
        signal.setitimer(signal.ITIMER_PROF, 20 + 60 * file_size / 2**20)
        try:
            yield
        finally:
            signal.setitimer(signal.ITIMER_PROF, 0)
            resource.setrlimit(resource.RLIMIT_DATA, (soft, hard))


def load(marshaled):
    try:
        with LIMITS_LOCK:
            return describe_module(marshaled)
    except Exception as error:
        raise rejected(error)


def load_untrusted(marshaled):
    try:
        with limits(len(marshaled)):
            return describe_module(marshaled)
    except MemoryError:
        raise rejected(ValueError("a size is larger than the file could hold"))
    except Exception as error:  # Damage can surface as almost any exception.
        raise rejected(error)


def unparse(tokens):
    try:
        with LIMITS_LOCK:
            source = ast.unparse(build_tree(tokens)).replace("@" + MARK + "#", "#")
        return "\n".join(map(break_line, join_lines(source).split("\n")))
    except (SyntaxError, ValueError, RecursionError, MemoryError) as error:
        raise rejected(error)


def compile(source):
    try:
        return marshal.dumps(compile_as_import_would(source))
    except (SyntaxError, ValueError, RecursionError, MemoryError) as error:
        raise rejected(error)


def compile_as_import_would(source):
    """The limits that this module lifts are put back, so that it only compiles what a plain Python can."""
    with LIMITS_LOCK:
        frames, digits = sys.getrecursionlimit(), sys.get_int_max_str_digits()
        try:
            sys.set_int_max_str_digits(sys.int_info.default_max_str_digits)
            sys.setrecursionlimit(frames_in_use() + FRAMES_LEFT_ON_IMPORT)

            # importlib unpacks the arguments too. A plain call takes a frame less once Python has specialized it.
            return builtins.compile(*(source, "<rebuilt>", "exec"), **{"dont_inherit": True, "optimize": 0})
        finally:
            sys.setrecursionlimit(frames)
            sys.set_int_max_str_digits(digits)


def frames_in_use():
    """Counts the caller's frames, including those in C, by the lowest recursion limit that Python accepts."""
    before = sys.getrecursionlimit()
    for limit in range(1, before):
        try:
            sys.setrecursionlimit(limit)
        except RecursionError:
            continue
        sys.setrecursionlimit(before)
        return limit - 3  # One each for this function and its call, and one to spare.


def describe_module(marshaled):
    module = marshal.loads(marshaled)
    if not isinstance(module, types.CodeType):
        raise ValueError("there's no code object")
    return describe_family(module)


def describe_family(code):
    constants, descendants, child_count = [], [], 0
    for value in code.co_consts:
        if isinstance(value, types.CodeType):
            constants.append(Constant.child(child_count))
            descendants += describe_family(value)
            child_count += 1
        else:
            constants.append(describe_constant(value))

    # co_code would turn an unknown opcode into a cache, so both of these read the bytes as they are.
    bytecode = code._co_code_adaptive
    check_last_cache(bytecode)
    variables = variable_names(code)
    check_variable_kinds(code, len(variables))
    listing = dis.Bytecode(code, adaptive=True)
    described = Code(
        name=valid_text(code.co_name),
        qualified_name=valid_text(code.co_qualname),
        flags=code.co_flags,
        positional_count=code.co_argcount,
        positional_only_count=code.co_posonlyargcount,
        keyword_only_count=code.co_kwonlyargcount,
        bytecode=bytecode,
        exception_table=code.co_exceptiontable,
        constants=constants,
        names=[valid_text(name) for name in code.co_names],
        local_names=[valid_text(name) for name in code.co_varnames],
        cell_names=[valid_text(name) for name in code.co_cellvars],
        free_names=[valid_text(name) for name in code.co_freevars],
        variable_names=[valid_text(name) for name in variables],
        fingerprint=fingerprint(code),
        instructions=[describe_instruction(code, each, listing.exception_entries) for each in listing],
        handlers=[f"{row.start} up to {row.end} is handled at {row.target}" for row in listing.exception_entries],
        first_line=code.co_firstlineno,
        descendant_count=len(descendants),
    )
    return [described, *descendants]


def fingerprint(code):
    """This takes away what doesn't count and keeps the rest, so it mustn't use the descriptions."""
    constants = tuple([] if isinstance(value, types.CodeType) else value for value in code.co_consts)
    bare = code.replace(co_consts=constants, co_filename="", co_firstlineno=1, co_linetable=b"", co_stacksize=0)
    return marshal.dumps(bare, 2)  # Later versions also record which objects are shared or interned.


def variable_names(code):
    """A file has its variables in one list, and Python's public attributes don't show that order."""
    names = []
    try:
        while True:
            names.append(code._varname_from_oparg(len(names)))
    except IndexError:
        return names


def check_last_cache(bytecode):
    """dis reads co_code, and Python then clears each instruction's cache, even past the end of its buffer."""
    end = 0
    while end < len(bytecode):
        end += 2 + 2 * dis._inline_cache_entries[dis._deoptop(bytecode[end])]
    if end > len(bytecode):
        raise ValueError("the bytecode ends in the middle of an instruction")


def check_variable_kinds(code, count):
    """If a variable is free and something else too, reading co_freevars writes past the end of a tuple."""
    if count == 0:
        return

    # Only marshal shows the kinds. After them come these parts, and four bytes for the first line.
    later = (code.co_filename, code.co_name, code.co_qualname, code.co_linetable, code.co_exceptiontable)
    end = -4 - sum(len(marshal.dumps(part, 2)) for part in later)
    if not set(marshal.dumps(code, 2)[end - count : end]) <= VARIABLE_KINDS:
        raise ValueError("a variable is of no kind that a compiler writes")


def valid_text(name):
    """Raises an error if the name has a lone surrogate, as no name in source can.

    It returns a copy, so each use of a name counts toward the limit on memory."""
    return name.encode().decode()


def float_bits(number):
    return int.from_bytes(struct.pack(">d", number))


def describe_constant(value, depth=0):
    if depth > MAX_CONSTANT_DEPTH:
        raise ValueError(f"a constant nests more than {MAX_CONSTANT_DEPTH} deep")

    match value:
        case None:
            return Constant.nothing
        case types.EllipsisType():
            return Constant.ellipsis
        case bool():
            return Constant.boolean(value)
        case int():
            return Constant.integer(f"{value:x}")
        case float():
            return Constant.real(float_bits(value))
        case complex():
            return Constant.complex(float_bits(value.real), float_bits(value.imag))
        case str():
            return Constant.string(value.encode("utf-8", "surrogatepass"))
        case bytes():
            return Constant.binary(value)
        case tuple():
            return Constant.tuple([describe_constant(item, depth + 1) for item in value])
        case frozenset():
            return Constant.frozen_set([describe_constant(item, depth + 1) for item in sorted(value, key=show)])
    raise ValueError(f"no compiler puts a {type(value).__name__} among these constants")


def show(value):
    """Like repr, but the same on every run."""
    match value:
        case types.CodeType():
            return f"<code {value.co_qualname}>"
        case frozenset():
            return "frozenset({" + ", ".join(sorted(map(show, value))) + "})"
    return repr(value)


def handler_at(offset, rows):
    """A compiler writes the rows in order. In a damaged table, a target can be of any size."""
    nth = bisect.bisect_right(rows, offset, key=lambda row: row.start) - 1
    is_guarded = nth >= 0 and offset < rows[nth].end and rows[nth].target < 2**32
    return rows[nth].target if is_guarded else None


def describe_instruction(code, instruction, handlers):
    is_jump = instruction.opcode in dis.hasjrel
    is_constant = instruction.opcode in dis.hasconst
    line, end_line, column, end_column = instruction.positions
    return Instruction(
        offset=instruction.offset,
        name=instruction.opname,
        argument=instruction.arg,
        meaning=show(code.co_consts[instruction.arg]) if is_constant else valid_text(instruction.argrepr),
        target=instruction.argval if is_jump else None,
        handler=handler_at(instruction.offset, handlers),
        position=None if line is None else Position(line, end_line, column, end_column),
    )


def build_tree(tokens):
    stack = []

    def take(count):
        parts = stack[len(stack) - count :]
        del stack[len(stack) - count :]
        return parts

    for token in tokens:
        match token:
            case Token.node(name, field_count):
                stack.append(getattr(ast, name)(*take(field_count), lineno=0))
            case Token.list(size):
                stack.append(take(size))
            case Token.absent:
                stack.append(None)
            case Token.number(number):
                stack.append(number)
            case Token.identifier(name):
                # ast.unparse would print anything as a name, even a line of code.
                if name != "*" and not all(part.isidentifier() for part in name.split(".")):
                    raise ValueError(f"{name!r} isn't a name")
                stack.append(name)
            case Token.literal(constant):
                stack.append(literal(constant))
            case Token.annotation(source):
                stack.append(ast.parse(source, mode="eval").body)
            case Token.comment(line):
                stack.append(ast.Name(MARK + line))
            case Token.same_line:
                stack.append(ast.Expr(ast.Name(SAME_LINE)))
            case Token.line_break:
                top = stack.pop()
                stack.append(LINE_BREAK + top if isinstance(top, str) else ast.Call(ast.Name(LINE_BREAK), [top], []))

    (tree,) = stack
    return tree


def join_lines(source):
    """Only the line that opens a block ends with a colon."""
    return re.sub(f"(:?)\n *{SAME_LINE}\n *", lambda found: ": " if found[1] else "; ", source)


def break_line(line):
    """Breaks a line before each marked parameter, and inside the parentheses of each marked expression."""
    if LINE_BREAK not in line:
        return line
    indent = " " * (len(line) - len(line.lstrip()) + 8)
    pieces = line.replace(LINE_BREAK + "(", "(" + LINE_BREAK).split(LINE_BREAK)
    return f"\n{indent}".join(piece.rstrip() for piece in pieces)


def float_of(bits):
    return struct.unpack(">d", bits.to_bytes(8))[0]


def is_negative(number):
    return math.copysign(1, number) < 0


def signed(negative, magnitude):
    """Source has no negative literals, and ast.unparse leaves out the parentheses that one needs."""
    return ast.UnaryOp(ast.USub(), magnitude) if negative else magnitude


def literal(constant):
    match constant:
        case Constant.nothing:
            return ast.Constant(None)
        case Constant.ellipsis:
            return ast.Constant(...)
        case Constant.boolean(value) | Constant.binary(value):
            return ast.Constant(value)
        case Constant.string(utf8):
            return ast.Constant(utf8.decode("utf-8", "surrogatepass"))
        case Constant.integer(digits):
            number = int(digits, 16)
            is_long = number.bit_length() > MAX_DECIMAL_BITS
            return signed(number < 0, ast.Name(hex(abs(number))) if is_long else ast.Constant(abs(number)))
        case Constant.real(bits):
            number = float_of(bits)
            return signed(is_negative(number), ast.Constant(abs(number)))
        case Constant.complex(real_bits, imaginary_bits):
            real, imaginary = float_of(real_bits), float_of(imaginary_bits)
            magnitude = ast.Constant(complex(0, abs(imaginary)))
            if real == 0 and is_negative(real) == is_negative(imaginary):
                return signed(is_negative(real), magnitude)
            operator = ast.Sub() if is_negative(imaginary) else ast.Add()
            return ast.BinOp(literal(Constant.real(real_bits)), operator, magnitude)
        case Constant.tuple(items):
            return ast.Tuple([literal(item) for item in items])
        case Constant.frozen_set(items):
            return ast.Set([literal(item) for item in items])
    raise ValueError("a code object has no literal")
