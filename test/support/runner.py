"""Finds a script's tests by their names, so that none can be left out."""


def run_tests(namespace):
    """End a script with `run_tests(globals())`, which calls each of its test_ functions in order."""
    tests = [value for name, value in namespace.items() if name.startswith("test_")]
    assert tests, "this script has no tests"
    for test in tests:
        test()
