// One handover that a server plans to make in its turn.
import ./events { Reason }
import ./holdings { Selection }
import ./world { ServerId }

pub data Move { selection: Selection, to: ServerId, reason: Reason }
