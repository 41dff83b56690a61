{
  "candidates": ["Ana", "Ben", "Cy", ""],
  "seats": 2,
  "tiebreak": ["Ana", "Ben", "Cy", ""],
  "ballots": [
    {"ranks": [["Ana"], [""]]},
    {"ranks": [["Ana"], [""]]},
    {"ranks": [["Ana"], [""]]},
    {"ranks": [["Ana"], [""]]},
    {"ranks": [["Ana"], [""]]},
    {"ranks": [["Ana"], [""]]},
    {"ranks": [["Ben"], [""]]},
    {"ranks": [["Ben"], [""]]},
    {"ranks": [["Cy"], [""]]}
  ]
}
