// A program that uses the package. Six students have a stable pairing, until Cy changes their mind.

import ../named { Pairing }

fn print_pairing(pairing: Pairing<Text>) {
  for (one, other) in pairing.pairs { Console.print("  {one} shares with {other}") }
  for name in pairing.unpaired { Console.print("  {name} has no roommate") }
}

fn print_rooms(rankings: Map<Text, List<Text>>) {
  match named.pair_up(rankings) {
    :stable(pairing) => {
      Console.print("This pairing is stable:")
      print_pairing(pairing)
    }
    :impossible(impasse) => {
      Console.print("No pairing is stable, since these members chase one another:")
      for circle in impasse.circles { Console.print("  {circle.join(" -> ")} -> {circle[0]}") }
      Console.print("Without {impasse.left_out.join(" and ")}, this one is:")
      print_pairing(impasse.fallback)
    }
  }
}

fn main() {
  var rankings = Map<Text, List<Text>>()
  rankings["Ann"] = ["Bo", "Cy", "Di"]
  rankings["Bo"] = ["Cy", "Ann", "Eve"]
  rankings["Cy"] = ["Bo", "Ann", "Flo"]
  rankings["Di"] = ["Ann", "Eve", "Flo"]
  rankings["Eve"] = ["Flo", "Di", "Bo"]
  rankings["Flo"] = ["Cy", "Eve"]
  print_rooms(rankings)

  Console.print("\nCy now prefers Ann to Bo.\n")
  rankings["Cy"] = ["Ann", "Bo", "Flo"]
  print_rooms(rankings)
}
