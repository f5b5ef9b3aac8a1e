# Notes

## Open questions about the spec
- **Can a reply be read while the post that it answers can't?** Here it can. Availability goes by a
  post's own parts, as the spec words it, and the reply says which earlier post it's waiting on.
- **Who are a thread's readers?** Here it's everyone with an account, so a gap is queued before
  anyone has run into it.
- **How do readers and replies combine into one order?** Here a gap's score is its readers times the
  posts that it holds up, which are its own post and that post's dependent replies.
- **Does silence need a caption?** Here it does, since the service can't tell silence from a line
  that was skipped. A helper covers it with a caption such as "[silence]".

## What must always hold
1. I'm told that a post is available only when all of every essential part reaches me in a form that
   I accept. A clip that's described but for one millisecond isn't available.
2. I'm never given a description, transcript or caption of a clip that has since been replaced.
3. A post is never marked read for me unless I could use it as it was shown to me.
4. Whatever I'm missing is marked, to the millisecond, and nothing else is.
5. The helpers' queue has every gap that a helper could close for a reader, and the gap that holds
   up the most comes first.
6. Nobody else can see or change which forms I accept, or what I've read.
7. Only I can replace a part of my post.
