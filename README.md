# hull

A library for C that finds how a ship floats and follows its righting lever as it heels. SPEC.md describes it.
