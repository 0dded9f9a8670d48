# Journal readership counts

An HTTP service that turns a mathematics journal's access events into usage reports for libraries and editors.
