// Deeds, disputes, and what's on file about a person.
import server/scenarios
import ../main { with_server }
import ./helpers { connect, play, play_alone, prepare, send }

with scenarios

test "an agent enters, corrects and lists deeds" {
  play_alone("""
    > root 1900-01-01 Ann Lee
    error: open a parcel first
    > new P1
    ok opened P1
    > root 1900-01-01 Ann Lee
    ok recorded ROOT 1900-01-01 all from ?untraced to Ann Lee
      new name: Ann Lee
    > convey d2 1960-01-01 all from ann  LEE to Cy; Di;Bo
    ok recorded D2 1960-01-01 all from Ann Lee to Cy; Di; Bo
      new name: Cy
      new name: Di
      new name: Bo
    > convey D1 1950-01-01 2/8 of parcel from Ann Lee to bo
    ok recorded D1 1950-01-01 1/4 of parcel from Ann Lee to Bo
    > owners
    ok 3 owners
      Bo: 1/2
      Cy: 1/4
      Di: 1/4
    > amend D1 1950-01-01 1/7 of share from Ann Lee to Bo
    ok amended D1 1950-01-01 1/7 of share from Ann Lee to Bo
      was: D1 1950-01-01 1/4 of parcel from Ann Lee to Bo
    > owners 1959-12-31
    ok 2 owners
      Ann Lee: 6/7
      Bo: 1/7
    > void D2
    ok voided D2 1960-01-01 all from Ann Lee to Cy; Di; Bo
    > deeds
    ok 2 deeds
      ROOT 1900-01-01 all from ?untraced to Ann Lee
      D1 1950-01-01 1/7 of share from Ann Lee to Bo
    """)
}

test "a bad deed is explained, and leaves nothing behind" {
  with_server(() => {
    connect("a")
    prepare("a", ["new P1", "root 1900-01-01 Ann; Bo"])
    play(
      "a",
      """
        > root 1900-01-01 Ann; Bo
        error: there is already a deed ROOT
        > convey D1 1950-01-01 2/3 of parcel from Ann to Cy
        error: Ann would hold only 1/2 on 1950-01-01, and deed D1 conveys 2/3
        > convey D1 1950-01-01 all from Cy to Ann
        error: no deed names Cy
        > convey D1 1950-01-01 1/2 from Ann to Cy
        error: SHARE is like 1/4 of parcel, 1/2 of share (the grantor's) or all
        > convey D1 9999-01-01 all from Ann to Cy
        error: 9999-01-01 is in the future
        > convey D1 1950-01-01 all from Ann to Cy; CY
        error: CY is listed twice
        > convey D1 1950-01-01 all from Ann to Cy to Di
        error: if a name has the word to, write it as To
        > convey D1 1950-01-01 all from Ann to
        error: a name takes from 1 to 120 bytes
        > void D1
        error: there is no deed D1
        > owners
        ok 2 owners
          Ann: 1/2
          Bo: 1/2
        """,
    )
  })
}

test "unknown heirs, a death and a dispute each leave ownership unresolved until it's dealt with" {
  with_server(() => {
    connect("a")
    prepare("a", ["new P1", "root 1900-01-01 Ann; ?heirs of Bo", "died 1980-05-01 ann"])
    play(
      "a",
      """
        > dispute Cy claims the creek
        ok opened dispute 1
        > owners
        ok 2 owners
          ?heirs of Bo: 1/2
          Ann: 1/2
          unresolved: find the owners behind ?heirs of Bo
          unresolved: convey the estate of Ann
          unresolved: settle dispute 1 (Cy claims the creek)
        > settle 1
        ok settled dispute 1 (Cy claims the creek)
        > settle 1
        error: there is no open dispute 1
        """,
    )

    prepare("a", [
      "convey WILL 1981-01-01 all from Ann to Cy",
      "convey ORDER 1990-01-01 all from ?heirs of bo to Cy",
    ])
    expect send("a", "owners") == "ok 1 owner\n  Cy: 1"
    expect send("a", "dispute again") == "ok opened dispute 2"
  })
}

test "what's recorded about a person holds for every parcel" {
  with_server(() => {
    connect("a")
    prepare("a", ["new P1", "root 1900-01-01 Ann", "new P2", "root 1900-01-01 ANN"])
    play(
      "a",
      """
        > contact ann; 1 Elm St, Tulsa; 555-0100
        ok Ann (1 Elm St, Tulsa; 555-0100)
        > died 1980-05-01 Anne
        error: no deed names Anne
        > died 1980-05-01 ?untraced
        error: ?untraced isn't a known person
        > died 1980-05-01 Ann
        ok Ann, died 1980-05-01 (1 Elm St, Tulsa; 555-0100)
        > open P1
        ok opened P1
        > owners
        ok 1 owner
          Ann: 1
          unresolved: convey the estate of Ann
        > alive Ann
        ok Ann (1 Elm St, Tulsa; 555-0100)
        > person Ann
        ok Ann (1 Elm St, Tulsa; 555-0100)
        """,
    )
  })
}

test "contact details can be cleared, and ?untraced takes none" {
  with_server(() => {
    connect("a")
    prepare("a", ["new P", "root 1950-01-01 Ed", "contact Ed; 555-0100"])
    play(
      "a",
      """
        > contact Ed;
        ok Ed (no contact details)
        > contact Ed
        error: usage: contact NAME; DETAILS
        > person ?UNTRACED.
        ok ?untraced (no contact details)
        > contact ?untraced; x
        error: ?untraced isn't a known person
        """,
    )
  })
}
