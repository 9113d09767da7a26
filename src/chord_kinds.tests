// The ways to write each kind of chord, for quality.tests and capo.tests. Add a new spelling to its
// row.

pub table Kind       | spellings: Str {
  major              | "C Cmaj CM CMaj Cma CMA CMAJ"
  minor              | "Cm Cmin C- Cmi CMin"
  seventh            | "C7 C(7)"
  minor_seventh      | "Cm7 Cmin7 C-7 Cmi7 CMin7"
  major_seventh      | "Cmaj7 CM7 CMaj7 CΔ CΔ7 Cma7 CMA7 CMAJ7 C△ C∆ C△7 C∆7"
  minor_sixth        | "Cm6 Cmin6 C-6"
  major_ninth        | "Cmaj9 CM9 CMaj9 CΔ9"
  minor_major        | "Cm(maj7) CmM7 CminMaj7 C-Δ7 CmΔ Cm(Δ) Cmima7 Cmi(△) CMinMAJ7"
  diminished         | "Cdim C° Cmb5 Cm(b5) Cm-5 Cº Cmib5"
  diminished_seventh | "Cdim7 C°7 Cº7 Co7"
  half_diminished    | "Cm7b5 Cø Cø7 Cmin7b5 Cm7(b5) C-7b5 Cm7-5 Cm7(-5) C-7-5 CØ CØ7 Cm7/b5"
  augmented          | "Caug C+ C+5 C(#5) C(+5)"
  augmented_seventh  | "Caug7 C+7 C7#5 C7+5 C7(#5) C7aug C7+ C7/#5"
  flat_fifth         | "C(b5) C(-5)"
  flat_ninth         | "C7b9 C7-9 C7(b9) C7/b9 C7/♭9"
  sharp_ninth        | "C7#9 C7+9 C7(+9)"
  two_altered        | "C7#9b13 C7(#9,b13) C7(+9)(-13) C7/#9/b13"
  six_nine           | "C6/9 C69 C6add9 C6(9)"
  suspended          | "Csus4 Csus"
  suspended_second   | "Csus2"
  suspended_seventh  | "C7sus4 C7sus Csus7"
  added_ninth        | "Cadd9 C(add9)"
  minor_added_ninth  | "Cmadd9 Cm(add9) Cmiadd9"
  minor_six_nine     | "Cm6/9 Cm69 Cm6(9) Cmi6/9"
  seven_nine         | "C7(9) C7/9"
  augmented_ninth    | "C9#5 C+9 Caug9 C9+ C9aug"
  augmented_altered  | "C7#5b9 C7b9+ C7+b9 C7+(b9) C7aug(b9) C+7-9 C+7#5b9"
  three_altered      | "C7b9#11b13 C7b13b9#11 C7(#11,b13,b9)"
  altered_thirteenth | "C7(b9,13) C7(13,b9)"
  sharp_ninth_after  | "C7(9+) C7(9#)"
  sharp_fifth_nine   | "C7(9,#5) C7+(9)"
  suspended_ninth    | "Csus9 Csus(9) Csus4(9)"
  flat_six_nine      | "Cmb6/9 Cmb6add9"
  ninth_flat_six     | "Cm9b6"
  no_third           | "C7no3 C7(no3) C7omit3 C7(omit3)"
}
