import cli

// Makes three-by-three picture reasoning questions.
data Options {}

Options is cli.Cli

fn main() -> u8 {
  _ = cli.read<Options>("pattern-square") catch e { return cli.report(e) }
  0
}
