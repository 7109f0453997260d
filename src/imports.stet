// Importing candidates and their passes from a spreadsheet.
import server/backend { Now, User }
import ./import_preview { Preview, preview_of }
import ./state { State }

// A mutation could take the file as an Upload, but its reply would be saved.
export query preview(user: User, db: State, now: Now, file: List<u8>) -> Preview {
  preview_of(db, user, now, file)
}
