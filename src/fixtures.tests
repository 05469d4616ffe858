// What several files of tests share.
import ./compiler
import ./instructions { Instruction }
import ./parser

pub const transfer_beam: Str = embed "../examples/transfer.beam"
pub const measured_goals: Str = embed "../examples/measured.goals"

pub const demo = """
  drift D length=2m
  lens L power=0.25
  adjustable kicker K length=0m kick=1mrad
  monitor M
  line cell (D L M)
  beamline demo length=6m (K 2*cell -cell)
  """

// Each kicker has a monitor this many meters behind it. `first` has the parameters of H1.
pub fn two_kickers(first: Str = "kick=0mrad limit=1mrad", meters: Int = 2) -> Text {
  """
    drift D length=1m
    adjustable kicker H1 length=0m {first}
    adjustable kicker H2 length=0m kick=0mrad
    monitor M
    beamline L (H1 {meters}*D M H2 {meters}*D M)
    """
}

// Compiles the text of a beamline file.
pub fn program_of(text: Str) -> List<Instruction> { compiler.compile(parser.parse(text)) }
