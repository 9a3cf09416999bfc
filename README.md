# Following Freely Written Tags

An HTTP story feed where writers tag freely and volunteers connect the tags. SPEC.md has the brief.
