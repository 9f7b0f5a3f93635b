// Why some lookups have a fallback, though they can't miss.
//
// A plain index is tested as the program runs, by a guard, unless the compiler can see that it's in
// range. Some of this package's indexes are only known to be in range from its claims, which a
// user's build doesn't prove. If one of those is left, the package's `must not panic` line makes
// `stet add` prove the claims after all, and for any closure that a caller could pass. That takes
// minutes and fails, so the user is told that the package isn't ready, and can't rely on a build.
//
// So each of those lookups tests its own index, and calls `never_taken` where it would miss. Our
// own proofs pass either way, and it's test/as_a_user.sh that notices a guard.

// Marks a fallback. It does nothing, but each caller has to prove that it never gets here.
internal inline fn never_taken() {
  proved require false
}
