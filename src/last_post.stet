// Each mode that's added gives its board a number that's never used again. So a chip's save can
// tell that a board has gained no mode, without reading its modes.
import sql { Row }
import server/db { Tx }
import ./access { Builder }

pub fn renew(edit tx: Tx, builder: Builder, board: Str) {
  claim access.last_posts_to_renew called and Tx.execute returned _

  tx.execute("""
    insert into {access.last_posts_to_renew(builder)} (board) values ({board})
    on conflict (team_id, board) do update set number = excluded.number
    """)
}

data LastPost is Row { board: Text, number: Int }

// A board that has had no post is left out.
pub fn numbers_of(edit tx: Tx, builder: Builder, boards: [Text]) -> Map<Text, Int> {
  posts = tx.all<LastPost>("select * from {access.last_posts(builder)} where board = any({boards})")
  Map.of(posts, post => (post.board, post.number))
}
