"""The Python side of python.stet. Nothing here runs the code that it's given."""
import builtins
import dis
import marshal
import struct
import sys
import types
import warnings

from stet import Code, Constant, Instruction, Position, Rejected

if sys.implementation.name != "cpython" or sys.version_info[:2] != (3, 11):
    raise RuntimeError("this program has to be built with CPython 3.11")

# Old source often draws warnings, which say nothing about whether it was rebuilt correctly.
warnings.simplefilter("ignore")

# dis writes every number in decimal, however long it is.
sys.set_int_max_str_digits(0)

# Stet doesn't accept a result that nests much deeper than this.
MAX_CONSTANT_DEPTH = 100


def rejected(error):
    message = f"{type(error).__name__}: {error}"
    return Rejected(message.encode("utf-8", "backslashreplace").decode())


def load(marshaled):
    try:
        module = marshal.loads(marshaled)
        if not isinstance(module, types.CodeType):
            raise ValueError("there's no code object")
        return describe_family(module)
    except Exception as error:  # Damage can surface as almost any exception.
        raise rejected(error)


def compile(source):
    try:
        return marshal.dumps(builtins.compile(source, "<rebuilt>", "exec", dont_inherit=True, optimize=0))
    except (SyntaxError, ValueError, RecursionError, MemoryError) as error:
        raise rejected(error)


def describe_family(code):
    constants, descendants, child_count = [], [], 0
    for value in code.co_consts:
        if isinstance(value, types.CodeType):
            constants.append(Constant.child(child_count))
            descendants += describe_family(value)
            child_count += 1
        else:
            constants.append(describe_constant(value))

    # co_code would turn an unknown opcode into a cache, so both of these read the bytes as they are.
    bytecode = code._co_code_adaptive
    listing = dis.Bytecode(code, adaptive=True)
    described = Code(
        name=valid_text(code.co_name),
        qualified_name=valid_text(code.co_qualname),
        flags=code.co_flags,
        positional_count=code.co_argcount,
        positional_only_count=code.co_posonlyargcount,
        keyword_only_count=code.co_kwonlyargcount,
        bytecode=bytecode,
        exception_table=code.co_exceptiontable,
        constants=constants,
        names=[valid_text(name) for name in code.co_names],
        local_names=[valid_text(name) for name in code.co_varnames],
        cell_names=[valid_text(name) for name in code.co_cellvars],
        free_names=[valid_text(name) for name in code.co_freevars],
        instructions=[describe_instruction(code, each) for each in listing],
        handlers=[f"{row.start} up to {row.end} is handled at {row.target}" for row in listing.exception_entries],
        first_line=code.co_firstlineno,
        descendant_count=len(descendants),
    )
    return [described, *descendants]


def valid_text(name):
    """Raises an error if the name has a lone surrogate, as no name in source can."""
    return name.encode().decode()


def float_bits(number):
    return int.from_bytes(struct.pack(">d", number))


def describe_constant(value, depth=0):
    if depth > MAX_CONSTANT_DEPTH:
        raise ValueError(f"a constant nests more than {MAX_CONSTANT_DEPTH} deep")

    match value:
        case None:
            return Constant.nothing
        case types.EllipsisType():
            return Constant.ellipsis
        case bool():
            return Constant.boolean(value)
        case int():
            return Constant.integer(f"{value:x}")
        case float():
            return Constant.real(float_bits(value))
        case complex():
            return Constant.complex(float_bits(value.real), float_bits(value.imag))
        case str():
            return Constant.string(value.encode("utf-8", "surrogatepass"))
        case bytes():
            return Constant.binary(value)
        case tuple():
            return Constant.tuple([describe_constant(item, depth + 1) for item in value])
        case frozenset():
            return Constant.frozen_set([describe_constant(item, depth + 1) for item in sorted(value, key=show)])
    raise ValueError(f"no compiler puts a {type(value).__name__} among these constants")


def show(value):
    """Like repr, but the same on every run."""
    match value:
        case types.CodeType():
            return f"<code {value.co_qualname}>"
        case frozenset():
            return "frozenset({" + ", ".join(sorted(map(show, value))) + "})"
    return repr(value)


def describe_instruction(code, instruction):
    is_jump = instruction.opcode in dis.hasjrel
    is_constant = instruction.opcode in dis.hasconst
    line, end_line, column, end_column = instruction.positions
    return Instruction(
        offset=instruction.offset,
        name=instruction.opname,
        argument=instruction.arg,
        meaning=show(code.co_consts[instruction.arg]) if is_constant else instruction.argrepr,
        target=instruction.argval if is_jump else None,
        position=None if line is None else Position(line, end_line, column, end_column),
    )
