// Whether sub/link stays inside if it has this target.
fn is_inside(target: Str) -> Bool {
  link_targets: Map<Text, Text> = Map.of_pairs([
    ("away", "../elsewhere"),
    ("root", "/"),
    ("sub/up", ".."),
    ("down", "sub/deep"),
    ("sub/link", target),
  ])

  Layout { folders: Set.of(["sub", "sub/deep"]), link_targets }.stays_inside("sub/link")
}

test is_inside {
  "missing"         => true
  ".."              => true
  ".././/file"      => true
  "deep/../../file" => true
  "up/sub/up/file"  => true
  "../down/../.."   => true
  "link"            => true
  "/sub"            => false
  "../.."           => false
  "../../work/file" => false
  "../away"         => false
  "up/root/etc"     => false
  "up/.."           => false
  "missing/../file" => false
  "link/../../.."   => false
}
