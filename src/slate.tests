// An election with offices, for the scenes to share. Sol is its secretary.
import server/scenarios { TestClient }
import ../share/details { Details }
import ../share/office { Office, Terms }
import ../share/questionnaire { Statement, Wording }
import ./board
import ./desk
import ./offices
import ./people { invited }
import ./statements

pub table Post | terms: Terms {
  president    | Terms { name: "President" }
  treasurer    | Terms { name: "Treasurer" }
  council      | Terms { name: "Fiscal council", seats: 2 }
}

pub data Slate { id: Text, offices: List<Office>, statements: List<Statement>, sol: TestClient }

pub fn Slate.office_id(self, post: Post) -> Text { @offices[Int(post)].id }

// The first two statements are for everyone, the third for President, and the fourth for the rest.
pub fn drafted() -> Slate {
  (sol, _) = invited("sol", :secretary)
  id = sol.send(Server.desk.create(Details { title: "Board 2027" }))
  for post in Post.all { sol.send(Server.offices.add(id, post.terms)) }
  set_up = sol.send(Server.desk.get(id)).offices
  ids = set_up.map(it => it.id)
  for wording in [
    Wording { text: board.dues },
    Wording { text: board.sponsors },
    Wording { text: board.travel, office_ids: ids[..1] },
    Wording { text: board.minutes, office_ids: ids[1..] },
  ] {
    sol.send(Server.statements.add(id, wording))
  }

  Slate { id, offices: set_up, statements: sol.send(Server.desk.get(id)).statements, sol }
}

pub fn Slate.open(self) { @sol.send(Server.desk.open(@id, board.seen_desk(@sol, @id))) }
