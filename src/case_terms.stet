// The terms for the claims about a case. They call none of the code that they describe.
part of investigation

// Whether each lead has a search that has been answered or overridden, and covers its time.
pub spec fn Case.has_searched(self, leads: [Lead]) -> Bool {
  every lead in leads {
    any party in @parties { party.has_covered(lead) }
  }
}

spec fn Party.has_covered(self, lead: Lead) -> Bool {
  @depot == lead.depot and @search is not :open | :withdrawn and lead.at <= @covered_until
}

spec fn Party.is_assigned(self, lead: Lead) -> Bool {
  @depot == lead.depot and @search is not :withdrawn and lead.at <= @covered_until
}

pub spec fn Case.says_no_more_than(self, before: Case) -> Bool {
  @parties.size >= before.parties.size and every i, party in @parties {
    if i < before.parties.size {
      party.says_no_more_than(before.parties[i])
    } else {
      party.is_silent()
    }
  }
}

// Whether it has no answer, override or ruling that it didn't have before.
spec fn Party.says_no_more_than(self, before: Party) -> Bool {
  @depot == before.depot
    and (@search is :open | :withdrawn
      or (@search == before.search and @covered_until == before.covered_until))
    and (@responsibility == before.responsibility
      or (before.responsibility is :upheld and @responsibility is :contested))
}

spec fn Party.is_silent(self) -> Bool {
  @search is :open | :withdrawn and @responsibility is :unanswered
}

spec fn Party.has_followed(self, before: Party, leads: [Lead]) -> Bool {
  @says_no_more_than(before)
    and (@evidence is not none) == leads.any(lead => lead.depot == @depot)
    and (@evidence is some(:direct))
      == leads.any(lead => lead.depot == @depot and lead.evidence is :direct)
    and (@search is not :open or @evidence is not none)
    and every lead in leads {
      if lead.depot == @depot {
        @is_assigned(lead) and (@search is :open or before.has_covered(lead))
      }
    }
}

// Whether each search that had ended is open again just if its depot has a later lead, or a
// delivery that wasn't `known`.
pub spec fn Case.has_reviewed_searches(self, before: Case, known: [Lead], leads: [Lead]) -> Bool {
  @parties.size >= before.parties.size
    and every i, was in before.parties { @parties[i].has_reviewed_search(was, known, leads) }
}

spec fn Party.has_reviewed_search(self, before: Party, known: [Lead], leads: [Lead]) -> Bool {
  stands = every lead in leads {
    if lead.depot == before.depot {
      lead.at <= before.covered_until
        and if lead.handling is some(:delivered) {
          has_handling(known, :delivered, lead.depot, lead.at)
        }
    }
  }

  if before.search is not :open | :withdrawn {
    if stands { @search == before.search } else { @search is :open }
  }
}

// Whether each upheld contest still stands, unless its depot has a direct lead or an emptying that
// wasn't `known`.
pub spec fn Case.has_reviewed_rulings(self, before: Case, known: [Lead], leads: [Lead]) -> Bool {
  @parties.size >= before.parties.size
    and every i, was in before.parties { @parties[i].has_reviewed_ruling(was, known, leads) }
}

spec fn Party.has_reviewed_ruling(self, before: Party, known: [Lead], leads: [Lead]) -> Bool {
  stands = every lead in leads {
    if lead.depot == before.depot {
      (if lead.evidence is :direct {
        any it in known {
          it.depot == lead.depot and it.at == lead.at and it.evidence is :direct
        }
      })
        and if lead.handling is some(:emptied) {
          has_handling(known, :emptied, lead.depot, lead.at)
        }
    }
  }

  if before.responsibility is :upheld {
    if stands { @responsibility is :upheld } else { @responsibility is :contested }
  }
}

spec fn Party.is_liable(self) -> Bool {
  @evidence is not none and @responsibility is :unanswered | :accepted | :dismissed
}

spec fn Party.due_weight(self) -> Int {
  if not @is_liable() { 0 } else if @evidence is some(:direct) { 2 } else { 1 }
}
