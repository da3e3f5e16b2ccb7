import cli

// Checks whether threads' measured demand fits the processors that they may use.
data Options {}

Options is cli.Cli

fn main() -> u8 {
  _ = cli.read<Options>("too-many") catch e { return cli.report(e) }
  0
}
