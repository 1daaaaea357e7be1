// The Go side of xml.stet. stet adds its types and a main function to this package.
package main

import (
	"bytes"
	"encoding/xml"
	"errors"
	"fmt"
	"io"
	"regexp"
	"slices"
	"strconv"
	"strings"
	"unicode/utf16"
	"unicode/utf8"
)

const schemaInstanceNamespace = "http://www.w3.org/2001/XMLSchema-instance"

var schemaHints = []string{"schemaLocation", "noNamespaceSchemaLocation", "type", "nil"}

// Parse reads tokens instead of calling xml.Unmarshal, which silently skips unknown elements and
// everything after the first root.
func Parse(document []byte, maxDepth Int) (Element, error) {
	text, err := toUTF8(document)
	if err != nil {
		return Element{}, err
	}
	text, breaks := flatten(text)
	decoder := xml.NewDecoder(bytes.NewReader(text))
	decoder.CharsetReader = func(_ string, converted io.Reader) (io.Reader, error) { return converted, nil }
	declarationEnd := int64(len(declarationPattern.Find(text)))

	var tree treeBuilder
	for {
		start := decoder.InputOffset()
		line := breaks.lineAt(start)
		token, err := decoder.Token()
		if err == io.EOF {
			if tree.root == nil {
				return Element{}, Malformed{line, "there's no XML element"}
			}
			return *tree.root, nil
		}
		if _, isTag := token.(xml.StartElement); isTag {
			err = checkReferences(text[start:decoder.InputOffset()])
		}
		if _, isText := token.(xml.CharData); isText {
			// Stray text is blamed where it begins, after any blank lines.
			written := bytes.TrimPrefix(text[start:decoder.InputOffset()], []byte("<![CDATA["))
			line = breaks.lineAt(decoder.InputOffset() - int64(len(bytes.TrimLeft(written, " "))))
		}
		if isDeclaration(token) && decoder.InputOffset() > declarationEnd {
			err = errors.New("an XML declaration has to come first")
		}
		if err == nil {
			err = tree.add(token, line, maxDepth)
		}
		if err != nil {
			return Element{}, malformed(err, line, breaks.lineAt(decoder.InputOffset()))
		}
	}
}

// lineBreaks has the offset of each space that was a line break, in order.
type lineBreaks []int64

func (breaks lineBreaks) lineAt(offset int64) Int {
	before, _ := slices.BinarySearch(breaks, offset)
	return before + 1
}

// flatten makes one space of each tab and line break, as XML requires inside an attribute. That has
// to come before decoding, after which they can't be told from references such as &#10;. Outside an
// attribute, a space means the same as they do.
func flatten(text []byte) ([]byte, lineBreaks) {
	flat := bytes.ReplaceAll(text, []byte("\r\n"), []byte("\n"))
	var breaks lineBreaks
	for offset, character := range flat {
		switch character {
		case '\n', '\r':
			breaks = append(breaks, int64(offset))
			flat[offset] = ' '
		case '\t':
			flat[offset] = ' '
		}
	}
	return flat, breaks
}

type treeBuilder struct {
	open []Element // the elements that haven't ended yet, outermost first
	root *Element
}

func (tree *treeBuilder) add(token xml.Token, line, maxDepth Int) error {
	switch token := token.(type) {
	case xml.StartElement:
		if tree.root != nil {
			return errors.New("there's a second root element")
		}
		if len(tree.open) >= maxDepth {
			return fmt.Errorf("elements are nested more than %d deep", maxDepth)
		}
		attributes, err := attributesOf(token)
		if err != nil {
			return err
		}
		tree.open = append(tree.open, Element{Name: token.Name.Local, Line: line, Attributes: attributes})
	case xml.EndElement:
		last := len(tree.open) - 1
		element := tree.open[last]
		tree.open = tree.open[:last]
		if last == 0 {
			tree.root = &element
		} else {
			tree.open[last-1].Children = append(tree.open[last-1].Children, element)
		}
	case xml.CharData:
		if len(bytes.TrimLeft(token, " \t\r\n")) > 0 {
			return errors.New("there's text outside a tag")
		}
	case xml.Directive:
		// A DOCTYPE can give attributes default values, which the decoder wouldn't apply.
		return errors.New("a DOCTYPE isn't supported")
	}
	return nil
}

// attributesOf leaves out namespace declarations and schema hints. It refuses a repeated attribute,
// which the decoder allows.
func attributesOf(start xml.StartElement) ([]Attribute, error) {
	attributes := make([]Attribute, 0, len(start.Attr))
	seen := map[string]bool{}
	for _, attribute := range start.Attr {
		space, name := attribute.Name.Space, attribute.Name.Local
		switch {
		case space == "xmlns" && attribute.Value == "xmlns":
			// The decoder would report that namespace's attributes as declarations.
			return nil, errors.New("a namespace can't be named xmlns")
		case space == "xmlns", space == "" && name == "xmlns":
			continue
		case space == schemaInstanceNamespace && slices.Contains(schemaHints, name):
			continue
		case space != "" && space != start.Name.Space:
			return nil, fmt.Errorf("<%s> can't have the attribute {%s}%s", start.Name.Local, space, name)
		}
		if seen[name] {
			return nil, fmt.Errorf("<%s> has the attribute %s twice", start.Name.Local, name)
		}
		seen[name] = true
		attributes = append(attributes, Attribute{name, attribute.Value})
	}
	return attributes, nil
}

var referencePattern = regexp.MustCompile(`&#(x?)([[:xdigit:]]+);`)

// checkReferences refuses half of a UTF-16 pair. The decoder reads every half as U+FFFD, which
// would make different values equal.
func checkReferences(tag []byte) error {
	for _, match := range referencePattern.FindAllSubmatch(tag, -1) {
		base := 10
		if string(match[1]) == "x" {
			base = 16
		}
		code, err := strconv.ParseInt(string(match[2]), base, 32)
		if err != nil || utf16.IsSurrogate(rune(code)) {
			return fmt.Errorf("%s isn't a character", match[0])
		}
	}
	return nil
}

var (
	declarationPattern = regexp.MustCompile(`(?i)^\s*<\?xml\s[^>]*>`)
	encodingPattern    = regexp.MustCompile(`encoding\s*=\s*["']([^"']+)`)
)

func isDeclaration(token xml.Token) bool {
	instruction, ok := token.(xml.ProcInst)
	return ok && strings.EqualFold(instruction.Target, "xml")
}

// toUTF8 converts a document once, before it's parsed. The decoder would convert it again at each
// declaration, and would overlook an encoding that has spaces around its equals sign.
func toUTF8(document []byte) ([]byte, error) {
	document, hasMark := bytes.CutPrefix(document, []byte("\uFEFF"))
	encoding := "UTF-8"
	if match := encodingPattern.FindSubmatch(declarationPattern.Find(document)); match != nil {
		encoding = strings.ToUpper(string(match[1]))
	}

	switch encoding {
	case "UTF-8", "US-ASCII":
		return document, nil
	case "ISO-8859-1":
		// An editor that saves a file as UTF-8 may add the mark and leave the old declaration.
		if hasMark {
			return document, nil
		}
		text := make([]byte, 0, len(document))
		for _, codePoint := range document {
			text = utf8.AppendRune(text, rune(codePoint))
		}
		return text, nil
	}
	return nil, Malformed{1, "the encoding has to be UTF-8, US-ASCII or ISO-8859-1"}
}

// malformed blames a syntax error on the line that the decoder had reached, and any other error on
// its token's line.
func malformed(err error, line, reached Int) Malformed {
	var syntax *xml.SyntaxError
	if errors.As(err, &syntax) {
		// The decoder's message may quote bytes that aren't text.
		return Malformed{reached, strings.ToValidUTF8(syntax.Msg, "\uFFFD")}
	}
	return Malformed{line, strings.ToValidUTF8(err.Error(), "\uFFFD")}
}
