// For the code that sees a request outside its handler, and has to know which route it's for.
import server/http { Request }

// `route` is the constant that the route was added with, such as "POST /batches". It can't have a
// parameter.
pub fn is_for(request: Request, route: Str) -> Bool {
  (method, path) = route.cut(' ')
  request.method == method and path == request.path
}
