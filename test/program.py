"""Runs the built program, which $PROGRAM names, for the scripts beside this."""
import json
import os
import resource
import subprocess


def plan_of(lab, effort=None, exit_codes=(0,), cpu_seconds=None, object_hook=None):
    """Returns the JSON plan. The program is killed if it takes `cpu_seconds` of processor time."""
    def set_limit():
        if cpu_seconds is not None:
            resource.setrlimit(resource.RLIMIT_CPU, (cpu_seconds, cpu_seconds))

    options = [] if effort is None else ["--effort", str(effort)]
    run = subprocess.run([os.environ["PROGRAM"], "--json", *options],
                         input=json.dumps(lab).encode(), capture_output=True, preexec_fn=set_limit)
    assert run.returncode in exit_codes, run.stderr or "it took too long"
    return json.loads(run.stdout, object_hook=object_hook)
