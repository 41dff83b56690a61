{
  "candidates": ["Ana", "Ben", "Cy", "Dee"],
  "seats": 2,
  "tiebreak": ["Dee", "Ana", "Cy", "Ben"],
  "ballots": [
    {"ranks": [["Ana"], ["Ben"]]},
    {"ranks": [["Ana"], ["Ben"]]},
    {"ranks": [["Ana"], ["Ben"]]},
    {"ranks": [["Ana"], ["Ben"]]},
    {"ranks": [["Ana"], ["Ben"]]},
    {"ranks": [["Ana"], [], ["Ben"]]},
    {"ranks": [["Ana"]]},
    {"ranks": [["Ana"]]},
    {"ranks": [["Ana"], ["Cy", "Dee"]]},
    {"ranks": [["Ben"]]},
    {"ranks": [["Ben"]]},
    {"ranks": [["Ben"], ["Ben"]]},
    {"ranks": [["Cy"], ["Ben"]]},
    {"ranks": [["Cy"], ["Ben"]]},
    {"ranks": [["Cy"], ["Ben"]]},
    {"ranks": [["Cy"], ["Ben"]]},
    {"ranks": [["Dee"], ["Cy"]]},
    {"ranks": [["Dee"], ["Cy"]]},
    {"ranks": [["Dee"], ["Cy"]]},
    {"ranks": [["Dee"], ["Cy"]]},
    {"ranks": []},
    {"ranks": [["Zed"]]}
  ]
}
