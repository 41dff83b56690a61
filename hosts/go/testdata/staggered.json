{
  "candidates": ["Ana", "Ben", "Cy"],
  "seats": 3,
  "terms": [12, 36, 24],
  "tiebreak": ["Ana", "Ben", "Cy"],
  "ballots": [
    {"ranks": [["Ana"], ["Cy"]]},
    {"ranks": [["Ana"], ["Cy"]]},
    {"ranks": [["Ana"], ["Cy"]]},
    {"ranks": [["Ana"], ["Cy"]]},
    {"ranks": [["Ana"], ["Cy"]]},
    {"ranks": [["Ana"], ["Cy"]]},
    {"ranks": [["Ana"], ["Cy"]]},
    {"ranks": [["Ben"]]},
    {"ranks": [["Ben"]]},
    {"ranks": [["Ben"]]},
    {"ranks": [["Cy"]]},
    {"ranks": [["Cy"]]}
  ]
}
