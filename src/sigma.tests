expect typed_form("ΚΟΣΜΟΣ") == "κοΣμοΣ"
expect phrase_form("ΚΟΣΜΟΣ.AB") == "κοσμος.ab"

const near_sigma: List<Char> = ['ρ', 'ς', 'σ', 'τ', 's']

test "each way of asking what a typed letter stands for gives the same answer" {
  for typed in near_sigma + ['Σ'] {
    (first, count) = (first_letter_for(typed), letter_count_for(typed))
    expect is_ambiguous("{typed}") == (count > 1)
    for listed in near_sigma {
      expect stands_for(typed, listed) == (0 <= Int(listed) - Int(first) < count)
      if stands_for(typed, listed) { expect key("{typed}") == key("{listed}") }
    }
  }
}

expect near_sigma.filter(small => lowers_to('Σ', small)) == ['ς', 'σ']
expect near_sigma.filter(small => lowers_to('S', small)) == ['s']
