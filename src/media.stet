// The routes for uploading and fetching the files of images and clips.
import error
import json { Json }
import server/attachments
import server/http { Created, Reply, Request, SignedIn }
import server/jobs
import server/rules
import server/verbs { Verbs }
import ./state { database, MediaFile, MediaType, State }

const max_file_bytes = 512 << 20

pub const quota = attachments.Options { max_bytes_per_owner: 20 << 30 }

pub fn add_routes(edit router: http.Router<Text>) {
  router.with(http.Options { max_body: max_file_bytes, stream_body: true }, group => {
    group.write_stream("POST /files", upload)
  })

  router.stream("GET /files/:id", download)
  router.background(() => jobs.when_due(database, State.upload_expiries, State.expire_upload))
}

data Headers is http.Header { content_type: MediaType }
data Uploaded is Json { file: Text }

fn upload(caller: SignedIn<Text>, edit out: http.Stream, request: Request, headers: Headers) {
  attachments.receive(
    request,
    rules.caller(caller),
    database.upload_folder(),
    max_file_bytes,
    edit out,
    database,
    (_, tx) => tx.user_id,
    (state, tx, file) => {
      error.check(file.blob.size > 0, "The file is empty.", code: "empty_file")
      id = tx.new_id()
      state.add_upload(tx, id, MediaFile {
        file,
        media_type: headers.content_type,
        uploaded_at: tx.now,
      })

      Created(Uploaded { file: id }).respond()
    },
  )
}

// A file never changes, so captions that came with its address can't end up over another clip.
fn download(_: SignedIn<Text>, edit out: http.Stream, id: Str, request: Request) {
  found = error.found(database.state().files.get(id))
  attachments.send(request, database.upload_folder(), found.file, found.media_type, id, edit out)
}
