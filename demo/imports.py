#!/usr/bin/env python3
"""A worker whose items are top-level Python modules, which refer to the modules that they import."""
import ast
import importlib.util
import json
import sys
import tokenize


def source_of(spec):
    # A frozen module, such as os, has a source file that its loader doesn't read.
    if spec.origin == "frozen" and getattr(spec.loader_state, "filename", None):
        with tokenize.open(spec.loader_state.filename) as file:
            return file.read()

    return spec.loader and spec.loader.get_source(spec.name) or ""


def visit(module):
    spec = importlib.util.find_spec(module)
    if spec is None:
        return {"error": "no such module"}

    source = source_of(spec)
    imported = []
    for node in ast.parse(source).body:
        if isinstance(node, ast.Import):
            imported += [alias.name for alias in node.names]
        elif isinstance(node, ast.ImportFrom) and node.level == 0:
            imported.append(node.module)

    return {"result": {"lines": source.count("\n")}, "next": [m.split(".")[0] for m in imported]}


for line in sys.stdin:
    item = json.loads(line)["item"]
    print(json.dumps({"item": item, **visit(item)}), flush=True)
