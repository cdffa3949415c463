// One reader's place in line.
import ./survey { Answer }

// Tickets sort in order of arrival.
pub data Place { ticket: Text, answers: List<Answer> }
