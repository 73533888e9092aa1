// Builds the calls of examples that are written out by hand, with texts for names and sites.

import sizechange { Call, Change }

pub type Named = Call<Text, Text>

pub fn call(site: Str, caller: Str, callee: Str, take changes: List<Change> = []) -> Named {
  Call { site, caller, callee, changes }
}

// Declares a definition for each word, and gives them all the same number of arguments.
pub fn declared(names: Str, arity: Size) -> Map<Text, Size> {
  Map.of(names.words().list(), name => (copy name, arity))
}
