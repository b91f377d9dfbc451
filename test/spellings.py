#!/usr/bin/env python3
"""Runs the built program, $PROGRAM, with many spellings of its folder and of its processor's program.
Whether the program starts has to depend only on where the two lie."""
import glob, itertools, os, pathlib, shutil, subprocess

top = os.path.realpath(".")
folders = ["work", "work/out", "work/out/below", "work/outer", "apart"]
for folder in folders:
    os.makedirs(folder)
    with open(f"{folder}/cpu", "w") as file:  # It says which copy it is, and then quits.
        file.write(f"#!/bin/sh\nread load; read step; echo started {folder} >&2\n")
    os.chmod(f"{folder}/cpu", 0o755)
os.mkdir("links")
for i, folder in enumerate(folders):
    os.symlink(f"{top}/{folder}", f"links/{i}")

def spellings(folder):
    """Ways to name a folder from work, which is the current one."""
    near = os.path.relpath(folder, "work")
    link = f"../links/{folders.index(folder)}"
    return [near, f"././{near}/", f"{near}//.", f"{top}/./{folder}", f"../links/../{folder}", link]

def learn(*args, path=os.environ["PATH"]):
    """Returns the exit code and the messages. Only a run that succeeds may print a summary."""
    ran = subprocess.run([os.environ["PROGRAM"], "learn", *args], cwd="work", text=True,
                         capture_output=True, env={**os.environ, "PATH": path}, timeout=60)
    expect(ran.stdout != "", ran.returncode == 0, args)
    return ran.returncode, ran.stderr

def expect(got, wanted, case):
    assert got == wanted, f"{case}: expected {wanted}, but got {got}"

def started(home):
    return 3, f"started {home}\nmissing-manual: the processor failed: at opcode 00, it quit\n"

advice = "in the output folder, or is reached through it, so choose another folder"

def refused(program):
    return 2, f"missing-manual: {program} is {advice}\n"

for out, home in itertools.product(["work", "work/out", "apart"], folders):
    is_inside = f"{home}/".startswith(f"{out}/")
    for folder in spellings(out):
        for program in (f"{spelling}/cpu" for spelling in spellings(home)):
            wanted = refused(program) if is_inside else started(home)
            expect(learn(folder, "--processor", program), wanted, (folder, program))

        # The PATH finds it, and there's another by that name in the current folder.
        for path in (f"{top}/{home}:/usr/bin:/bin", f"/usr/bin:/bin:{top}/./{home}/"):
            wanted = refused("cpu") if is_inside else started(home)
            expect(learn("--processor=cpu", folder, path=path), wanted, (folder, path))

# A link counts as inside if either of its ends is, and so does a path that goes in and out again.
os.symlink("../../apart/cpu", "work/out/away")
os.symlink("../work/out/cpu", "apart/into")
for program in ["out/away", "../apart/into", "out/../cpu", f"{top}/work/out/../cpu"]:
    expect(learn("out", "--processor", program), refused(program), program)
expect(learn("out", "--processor", "away", path=f"{top}/work/out"), refused("away"), "away")

# These can't be seen without the limits speaking first, but they're still bad options.
for program, path in [("out/away", "/bin"), ("out/../cpu", "/bin"), ("into", f"{top}/apart")]:
    code, printed = learn(f"{top}/work/out", "--processor", program, path=path)
    doubtful = f"missing-manual: either {program} isn't executable, or it's {advice}\n"
    expect((code, printed.splitlines(keepends=True)[-1]), (2, doubtful), program)

# A file that isn't executable is the processor's failure, and the PATH passes over it.
os.chmod("work/cpu", 0o644)
failed = "missing-manual: the processor failed: its program didn't start: access is denied\n"
expect(learn("out", "--processor", "./cpu"), (3, failed), "not executable")
expect(learn(".", "--processor", "cpu", path=f"{top}/work:{top}/apart"), started("apart"), "passed over")

# So is one that's missing or is a folder, unless it's named inside the output folder.
missing = "missing-manual: the processor failed: its program didn't start: no such file or folder\n"
for program, wanted in [("./none", (3, missing)), ("none", (3, missing)), ("./outer", (3, failed)),
                        ("out/none", refused("out/none"))]:
    expect(learn("out", "--processor", program), wanted, program)

# None of those runs published anything.
expect(glob.glob("**/manual.md", recursive=True), [], "published")

# A real processor is studied to the end, with the same files however it's named.
shutil.copy(pathlib.Path(__file__).parent / "../examples/heron.py", "work")

def files_from(program, folder):
    brief = ["--experiments", "10", "--programs", "0"]
    path = f"{top}/work:{os.environ['PATH']}"
    expect(learn(folder, "--processor", program, *brief, path=path), (0, ""), program)
    return {file.name: file.read_bytes() for file in pathlib.Path("work", folder).iterdir()}

plain = files_from("../work/heron.py", "plain")
for program, folder in [("././heron.py", "dotted"), ("heron.py", "named")]:
    assert files_from(program, folder) == plain, f"{program}: the files differ"
