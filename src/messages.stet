// Everything that travels over the network.
import ./signing { Signature }
import ./statements { Handover, Verdict }

pub type ArchiveMessage = handover(Signature<Handover>) | verdict(Signature<Verdict>)
