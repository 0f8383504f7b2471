"""What the scripts share: writing a map, and running the built program, $PROGRAM."""
import csv
import os
import subprocess


def map_text(columns, rows, lines, cell_size=1):
    """Returns a map whose south-west corner is at 0, 0. Each line is a row's words."""
    header = f"ncols {columns}\nnrows {rows}\nxllcorner 0\nyllcorner 0\ncellsize {cell_size}\n"
    return header + "".join(" ".join(words) + "\n" for words in lines)


def write_map(columns, rows, lines, name="map.asc"):
    """Writes a map of 1 m cells, and returns its text."""
    text = map_text(columns, rows, lines)
    with open(name, "w") as file:
        file.write(text)
    return text


def words_in_meters(columns, rows, heights):
    """Returns a map's lines, given centimeters by (column, row) without the missing cells."""
    return ((str(heights.get((x, y), -999900) / 100) for x in range(columns)) for y in range(rows))


def run(arguments, piped, exit_code):
    """Returns the output and the errors. `piped` is the text for standard input."""
    command = [os.environ["PROGRAM"], *arguments]
    result = subprocess.run(command, input=piped.encode(), capture_output=True, timeout=120)
    assert result.returncode == exit_code, (arguments, result.returncode, result.stderr)
    return result.stdout.decode(), result.stderr.decode()


def report(*arguments, piped=""):
    return run(arguments, piped, 0)[0]


def csv_rows(*arguments, piped=""):
    """Returns each row of the CSV report, as its cells by their headings."""
    return list(csv.DictReader(report(*arguments, "--format", "csv", piped=piped).splitlines()))


def refusal(*arguments, piped=""):
    """Returns the message of a run that has to exit with 1, and print no report."""
    output, errors = run(arguments, piped, 1)
    assert output == "", (arguments, output)
    return errors
