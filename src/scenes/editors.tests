// How the admin chooses editors.
import unicode
import server/scenarios { as_user, kill, start, TestClient }
import ../main { with_server }
import ./requests { choose_editor, create_pairing, ezel, log_in, send_credentials, sign_up }

with scenarios

test "only the admin appoints and dismisses editors" {
  with_server(() => {
    (admin, eda, ann) = (log_in("admin"), sign_up("eda"), sign_up("ann"))
    expect choose_editor(admin, "PUT", "eda") == 204
    expect eda.post("/pairings", ezel).status() == 201

    expect choose_editor(ann, "PUT", "ann") == 403
    expect choose_editor(eda, "PUT", "ann") == 403
    expect choose_editor(admin, "PUT", "nobody") == 404
    expect choose_editor(admin, "DELETE", "admin") == 403

    expect choose_editor(admin, "DELETE", "eda") == 204
    expect eda.post("/pairings", ezel).status() == 403
  })
}

// What each of them gets for the pairing's map, which only an editor may read.
fn map_statuses(people: [TestClient], pairing: Str) -> List<Int> {
  people.map(person => person.get("{pairing}/map").status())
}

test "an editor is appointed and dismissed only by their exact name" {
  with_server(() => {
    admin = log_in("admin")
    pairing = create_pairing(admin)
    people = ["ılgın", "ilgın", "Bo"].map(name => sign_up(name))
    for name in ["Ilgın", "bo"] { expect choose_editor(admin, "PUT", name) == 404 }
    expect map_statuses(people, pairing) == [403, 403, 403]

    for name in ["ılgın", "Bo"] { expect choose_editor(admin, "PUT", name) == 204 }
    expect choose_editor(admin, "DELETE", "BO") == 404
    expect map_statuses(people, pairing) == [200, 403, 200]
    expect send_credentials("/login", "bo", password_of: "Bo").status() == 200
  })
}

test "a member who's named by an email address is chosen like any other" {
  with_server(() => {
    admin = log_in("admin")
    pairing = create_pairing(admin)
    people = ["ılgın", "ilgın", "Bo", "ayse@example.com", "ayse@"].map(name => sign_up(name))
    if each(false, true) {
      kill()
      start([])
    }

    expect choose_editor(admin, "PUT", "Ayse@example.com") == 404
    expect map_statuses(people, pairing) == [403, 403, 403, 403, 403]

    for name in ["ılgın", "Bo", "ayse@example.com", "ayse@"] {
      expect choose_editor(admin, "PUT", name) == 204
    }

    expect map_statuses(people, pairing) == [200, 403, 200, 200, 200]

    // The @ needn't be escaped.
    expect admin.delete("/editors/ayse@example.com").status() == 204
    expect map_statuses(people, pairing) == [200, 403, 200, 403, 200]
  })
}

// Names made of these are often alike, and have what a path has to escape.
table NamePart | text: Str {
  small_i      | "i"
  capital_i    | "I"
  dotless_i    | "ı"
  dotted_i     | "İ"
  cedilla      | "ş"
  space        | " "
  dot          | "."
  escape       | "%2F"
  slash        | "/"
  backslash    | "\\"
  query        | "?"
}

type NameParts = List<NamePart> where 1 <= it.size <= 4
type FewNames = List<NameParts> where it.size <= 2

fn spellings(name: Str) -> List<Text> {
  [unicode.upper(name), unicode.lower(name), unicode.nfd(name), "{name} ", name]
}

test "whoever can join is chosen by their exact name, and nobody else's role changes" (
  wanted: FewNames,
) {
  with_server(() => {
    admin = log_in("admin")
    pairing = create_pairing(admin)
    var names = List<Text>(), people = List<TestClient>()
    for parts in wanted {
      word = parts.map(part => part.text).join("")
      for name in [word, "@{word}", "{word}@", "{word}@example.com"] {
        // The password is a plain one, so only the name can be refused.
        joined = send_credentials("/join", name, password_of: "ann")
        if joined.status() is 400 | 409 { continue }
        people.push(as_user(name).with_login(joined))
        names.push(name)
      }
    }

    var statuses = List.filled(names.size, 403)
    for (method, map_status) in [("PUT", 200), ("DELETE", 403)] {
      for spelled in names.flat_map(name => spellings(name)) {
        expect choose_editor(admin, method, spelled) == if names.has(spelled) { 204 } else { 404 }
        if names.find(spelled) is some(i) { statuses[i] = map_status }
        expect map_statuses(people, pairing) == statuses
      }
    }
  })
}
