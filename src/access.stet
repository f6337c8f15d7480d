// Who is calling, and what they may do. Handlers don't test the caller themselves.
import server/auth
import server/config
import server/http
import ./state { operator_role }

// The vendor's own credentials, which come from the settings.
pub data VendorTokens { operators: config.Tokens }

pub fn read_vendor_tokens() -> VendorTokens {
  VendorTokens { operators: config.tokens_from_env("OPERATOR_TOKENS") }
}

pub fn sign_in(tokens: VendorTokens, request: http.SignInRequest) -> auth.SignIn<Text> {
  auth.by_proof(auth.verify_token(request.bearer(), tokens.operators), operator_role)
}
