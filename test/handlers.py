#!/usr/bin/env python3
"""Runs the program on `try`, `with` and `async for`, and imports what it prints."""
from textwrap import dedent

from audit import audit
from harness import case, dumped, printed


def rebuilt(source, exit_code):
    source = dedent(source)
    audit(source)
    return printed(dumped(compile(source, "lost.py", "exec")), exit_code)


def verified(count, source):
    output = rebuilt(source, 0)
    assert f"Functions: {count} verified, 0 not recovered" in output, output
    return output


@case
def a_module_with_every_clause_comes_back_without_its_clean_up():
    output = verified(1, """
        try:
            import no_such_module as json
        except ImportError:
            import json
        LIMIT = 10
        def load(path, limit=LIMIT):
            try:
                with open(path) as f:
                    rows = json.load(f)
            except (OSError, ValueError) as e:
                raise LookupError(path) from e
            else:
                return rows[:limit]
            finally:
                print('done')
    """)
    assert output.count("print('done')") == 1 and "e = None" not in output and "del e" not in output
    names = {}
    exec(output, names)
    assert names["LIMIT"] == 10


@case
def a_finally_is_printed_once_for_all_the_ways_out():
    output = verified(1, """
        def f(items, lock):
            for x in items:
                try:
                    with lock, x.open() as (a, b):
                        if a:
                            continue
                        if b:
                            break
                        return x
                finally:
                    x.close()
    """)
    assert output.count("x.close()") == 1


@case
def a_try_is_verified_on_one_line_or_on_several():
    verified(2, """
        def f():
            try: g()
            except: pass
        def h():
            try:
                g()
            except:
                pass
    """)


@case
def async_blocks_and_comprehensions_are_rebuilt():
    output = verified(1, """
        async def f(db):
            async with db.begin() as t:
                async for row in t.rows():
                    if row:
                        break
                else:
                    return [x async for x in t.rest()]
    """)
    assert "listcomp" not in output


@case
def a_definition_in_a_finally_has_one_label():
    output = verified(2, """
        def f(a):
            try:
                if a:
                    return 1
                a()
            finally:
                def done():
                    return 2
                done()
    """)
    assert output.count("def done():") == 1 and output.count("# VERIFIED: function f.<locals>.done") == 1


@case
def the_same_instructions_are_listed_once_fewer_are_guarded():
    source = """
        def f(a):
            try:
                return int(a)
            except ValueError as e:
                return None
    """
    verified(1, source)
    module = compile(dedent(source), "lost.py", "exec")
    function, *others = module.co_consts
    table = bytearray(function.co_exceptiontable)
    table[1] -= 5  # This is the first range's length, in pairs of bytes.
    output = printed(dumped(module.replace(co_consts=(function.replace(co_exceptiontable=bytes(table)), *others))), 1)
    assert "# NOT RECOVERED: function f," in output and "An exception from offset 4 up to 22 is handled at 34." in output


@case
def a_listing_marks_the_match_and_not_the_with_around_it():
    output = rebuilt("""
        def f(a):
            with a:
                match a:
                    case [x]:
                        return x
    """, 1)
    assert "unsupported instructions (MATCH_SEQUENCE, GET_LEN)" in output and "MATCH_SEQUENCE  <-- unsupported" in output
    assert "  BEFORE_WITH\n" in output and "  WITH_EXCEPT_START\n" in output


@case
def a_module_is_listed_if_its_try_could_swallow_a_stubs_error():
    output = rebuilt("""
        try:
            class A:
                match []:
                    case [x]:
                        pass
        except Exception:
            A = None
    """, 1)
    assert "# NOT RECOVERED: module <module>," in output and "# NOT RECOVERED: class A," in output
    try:
        exec(output, {})
    except NotImplementedError:
        pass
    else:
        raise AssertionError("the stub's error was swallowed")
