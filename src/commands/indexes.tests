// Indexes that an older release packed, and damaged ones.
import codec
import server/scenarios { read_file_bytes, run_command, write_file }
import /src/main { basic, listed, trouble, with_index, with_tool }

test "an index that the first release wrote is still searched" with scenarios {
  with_tool(() => {
    saved = "UkhZTUVTAAEWXV0XAAAAAABOQVkxVERJSDBMQUgwUBZ/fx8AAAAAAGFwcGxpZWRkZWxpZ2h0bmlnaHQXq6UK"
      + "AAAAAABagpafAQAAAAAAAAAPICgAAAAAAAAGAAAAAAAAAAwAAAAAAAAAAAYVAAAAAAAAAKsFAAAAAAAAAKttEsg="
    write_file("index", codec.from_base64(saved) else panic("it's Base64"))
    write_file("kin", "T D")
    expect run_command("find index night x/ -f kin")
      == listed(["perfect\tdelight\tD IH0 L AY1 T", "near\tapplied\tAH0 P L AY1 D"])
    expect run_command("sing index night e/ -f kin")
      == listed(["perfect\tdelight\tD IH0 L AY1 T\tx/", "near\tapplied\tAH0 P L AY1 D\tx/"])
    write_file("liked", "Night")
    expect run_command(`sing index tight e/ --end -s "T AY1 T" --prefer liked`)
      == listed(["perfect\tnight\tN AY1 T\t/", "perfect\tdelight\tD IH0 L AY1 T\tx/"])
  })
}

test "an index still opens if it has words and sounds that pack no longer writes" with scenarios {
  with_tool(() => {
    saved =
      "UkhZTUVTAAJ1AAAAAAAAAB1CIFIgQVkxIFQgKDIpIFcgSyA7OzsgbmV3IG/MgwYGDnIAEQIBAEEEAAAAAAAAAAAA"
        + "AAAAAAAAAOYCZgEAAAAAAAAAACMAAAAAAAIBEAEAAAAAAAAAAAAAAuEAAQAAAAAAAgEAUQAAAAAAAAAAAAAAAAAA"
        + "AAMABAACAAUAAAABAAAAAAAAAAAAAARDDkGSwTJlLJVIkAqBAAAAAAAAAAAcyAgAAgEgCQBwCAFA4ACkAGGEEYAq"
        + "AkIAAWASApAJgHhAAFwDwcQQATICgQAAAAAAAAAAAIXDcfk="
    write_file("index", codec.from_base64(saved) else panic("it's Base64"))
    expect run_command("find index bright /") == listed([
      "perfect\tbrite\t(2) B R AY1 T",
      "perfect\tc\u{8c}ur\tK AY1 T",
      "perfect\tson\to\u{303} AY1 T",
      "perfect\twon’t\tW AY1 T",
    ])
  })
}

test "damage anywhere is all that find reports" with scenarios {
  with_index(basic, () => {
    write_file("kin", "T D stranger")
    request = each(
      "night / -f kin --stats",
      "zippo /",
      "the /",
      "x / -s QQ",
      "night / -f gone",
      "night / --prefer gone",
    )
    command = each("find", "sing")
    file = read_file_bytes("index") else panic("the index was packed")
    for at in 8..file.size by 7 {
      write_file("index", concat([file[..at], [~file[at]], file[at + 1..]]))
      expect run_command("{command} index {request}")
        == trouble("the index is damaged, so pack the dictionary again")
    }
  })
}
