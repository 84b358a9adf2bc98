"""Runs the built program, $PROGRAM, on drawn networks, and compares its answers with the model's."""

import os
import random
import subprocess
from concurrent.futures import ThreadPoolExecutor
from pathlib import Path

from support import model
from support.networks import inventory_path, write_network

NETWORK_COUNT = 200


def run_program(arguments):
    command = [os.environ["PROGRAM"], *arguments]
    return subprocess.run(command, capture_output=True, encoding="utf-8")


def check_audit(network, runner=run_program):
    """Returns the exit code."""
    folder = network.folder
    options = ["--range", network.ssm_range]
    if network.inventory:
        options += ["--inventory", inventory_path(folder)]
    if network.ignored:
        options += ["--ignore", network.ignored]
    run = runner([*options, folder])

    actual = run.returncode, run.stdout.splitlines()
    expected = model.expected_audit(network)
    assert actual == expected, (folder, actual, expected)
    warnings = run.stderr.splitlines()
    assert len(warnings) == model.expected_warning_count(network), (folder, warnings)
    for router in network.routers:
        assert not router.fault_count or f"ssm-audit: {router.name}.dump:" in run.stderr, folder
    return run.returncode


def check_printing(network, runner=run_program):
    """Returns the finished run of --print-inventory."""
    run = runner(["--range", network.ssm_range, "--print-inventory", network.folder])
    actual = run.returncode, run.stdout.splitlines()
    assert actual == model.expected_printing(network), (network.folder, actual)
    return run


def check_each_network(check):
    """Returns what `check(rng, network)` returns for each network. They're the same on every run."""

    def check_seed(seed):
        rng = random.Random(seed)
        return check(rng, write_network(rng, Path(f"network-{seed}")))

    # Most of the time goes on starting the program, so several networks are checked at once.
    with ThreadPoolExecutor(4) as pool:
        return list(pool.map(check_seed, range(NETWORK_COUNT)))
